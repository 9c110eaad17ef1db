// Catalogs of products that are too large to store, and a caller that surveys them.
import graphwalk { Ending, Options, Report, Survey }
import random

// The links of one product among `count`, which has to be odd for them all to run both ways.
pub fn related(product: Int, count: Int) -> List<Int> {
  [product + 1, product - 1, 2 * product, product * (count + 1) / 2].map(n => n.floor_mod(count))
}

// Different products, drawn at random from the first `count`.
pub fn draw(how_many: Size, count: Int, seed: Int) -> List<Int> {
  var rng = random.stream(seed, count), drawn = Set<Int>()
  while drawn.size < how_many { drawn.add(rng.below(count)) }
  drawn.keys()
}

pub const index = -1

// A catalog with an index page. The nodes from `products` on don't exist.
pub data Catalog {
  products: Size,
  index_lists: List<Int>,

  // A product lists the index if it's a multiple of this.
  lists_back_every: Int = Int.max_value(),
}

// Its index lists the products that list it back, and `missing` nodes that don't exist.
pub fn with_missing(
  products: Size,
  missing: Size,
  lists_back_every: Int = Int.max_value(),
) -> Catalog {
  listed = List.filled_by((products - 1) / lists_back_every + 1, i => i * lists_back_every)
  Catalog {
    products,
    index_lists: listed + List.filled_by(missing, i => products + i),
    lists_back_every,
  }
}

// `missing` is how many of the lookups were of nodes that don't exist.
pub data Outcome { report: Report<Int>, ending: Ending?, lookups: Int, missing: Int, steps: Int }

pub fn Catalog.survey(
  self,
  starts: [Int],
  budget: Int,
  seed: Int,
  options: Options = Options {},
) -> Outcome {
  var survey = Survey<Int>.new(starts, budget, options), rng = random.new(seed)
  var missing = 0, steps = 0
  while survey.next(n => {
    steps += 1
    rng.below(n)
  }) is some(node) {
    if node == index {
      survey.answer(node, @index_lists, ["index"])
    } else if node >= @products {
      missing += 1
      survey.answer(node, [])
    } else {
      var links = related(node, @products)
      if node % @lists_back_every == 0 { links.push(index) }
      survey.answer(node, links, if node % 4 == 0 { ["on sale"] } else { [] })
    }
  }

  Outcome {
    report: survey.report(),
    ending: survey.ending,
    lookups: survey.lookups(),
    missing,
    steps,
  }
}

pub fn Outcome.share(self, name: Str) -> F64 {
  @report.shares?.of_trait(name) else panic("there are no shares")
}

const numbers_per_catalog = 1_000_000

// Surveys catalogs that aren't linked to each other. Each part is a size and a number of starts.
// The products of the first have the trait "first".
pub fn survey_apart(
  parts: [(Int, Int)],
  budget: Int,
  seed: Int,
  options: Options = Options {},
) -> Report<Int> {
  var starts = List<Int>()
  for at, (size, start_count) in parts {
    starts.extend(draw(start_count, size, seed).map(product => at * numbers_per_catalog + product))
  }

  var survey = Survey<Int>.new(starts, budget, options), rng = random.new(seed)
  while survey.next(n => rng.below(n)) is some(node) {
    at = node / numbers_per_catalog
    links = related(node % numbers_per_catalog, parts[at].0)
      .map(product => at * numbers_per_catalog + product)
    survey.answer(node, links, if at == 0 { ["first"] } else { [] })
  }

  survey.report()
}
