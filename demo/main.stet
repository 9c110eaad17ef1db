// Surveys a made-up catalog of related products, and sets the estimates beside the truth.
import graphwalk { Range, Survey }
import random

const catalog_size = 100_000

data Product { related: List<Int> = [], traits: List<Text> = [] }

// Each new product is related to three older ones, and favors those that are already well linked.
fn make_catalog() -> List<Product> {
  var catalog = List.filled(catalog_size, Product {}), rng = random.new(1), ends: List<Int> = [0]
  for id in 1..catalog_size {
    for other in Set.of(List.filled_by(3, _ => ends[rng.below(ends.size)])) {
      catalog[id].related.push(other)
      catalog[other].related.push(id)
      ends.extend([id, other])
    }
  }

  // Walkers are drawn to bestsellers, so a plain count of their visits would find far too many.
  for edit product in catalog {
    if product.related.size >= 10 { product.traits.push("bestseller") }
    if rng.chance(0.3) { product.traits.push("on sale") }
  }

  // Product 20 recommends product 10,000, which doesn't return the favor.
  catalog[20].related.push(10_000)
  catalog
}

fn percent(share: F64) -> Text { "{(100.0 * share).to_fixed(1)}%" }

fn print_share(
  catalog: [Product],
  label: Str,
  estimate: F64,
  range: Range,
  matches: fn(Product) -> Bool,
) {
  truth = F64(catalog.count(product => matches(product))) / F64(catalog.size)
  ends = "from {percent(range.low)} to {percent(range.high)}"
  Console.print("{label}: {percent(estimate)}, {ends} (truly {percent(truth)})")
}

fn print_survey(catalog: [Product], budget: Int) {
  var rng = random.new(2)
  var survey = Survey<Int>.new([20, 10_000, 45_000, 80_000], budget)
  while survey.next(n => rng.below(n)) is some(id) {
    survey.answer(id, catalog[id].related, catalog[id].traits)
  }

  report = survey.report()
  Console.print("lookups: {survey.lookups()}")
  Console.print(match report.size {
    :exact(count) => "size: exactly {count}"
    :estimated(count) => "size: about {count.to_fixed(0)} (truly {catalog.size})"
    :withheld => "size: withheld, with only {report.repeats} repeat encounters"
  })

  Console.print(
    if report.ranges?.size is some(range) {
      top = range.high.map(high => "to {high.to_fixed(0)}") else "up"
      "size range: from {range.low.to_fixed(0)} {top}"
    } else {
      "nodes known: {report.nodes_known}"
    }
  )

  if report.shares is some(shares) and report.ranges is some(ranges) {
    for name in ["bestseller", "on sale"] {
      print_share(
        catalog,
        name,
        shares.of_trait(name),
        ranges.of_trait(name),
        product => product.traits.has(name),
      )
    }

    for (low, high) in [(1, 3), (4, 7), (8, 31)] {
      print_share(
        catalog,
        "{low} to {high} links",
        shares.with_links(low, high),
        ranges.with_links(low, high),
        product => low <= product.related.size <= high,
      )
    }
  }

  for caution in report.cautions { Console.print("caution: {caution.sentence()}") }
  for link in report.one_way_links { Console.print("one-way link: {link.from} to {link.to}") }
}

// The first budget is too small to trust, and its report says so.
fn main() {
  catalog = make_catalog()
  print_survey(catalog, budget: 100)
  Console.print("")
  print_survey(catalog, budget: 5000)
}
