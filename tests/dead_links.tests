// Surveys catalogs whose best-linked pages have a few dead links.
import graphwalk { Options }
import random
import ./helpers/catalogs { draw, index, related, with_missing }
import ./helpers/results { holds, median, median_width, ranges_in, shares_in }
import ./helpers/trials { mostly_hold }

test "a home page with a few dead links doesn't inflate the mean link count" {
  set_time_limit(600s)
  (products, dead, budget, min_walkers) =
    each((1_000_003, 10_000, 1000, 8), (100_003, 1000, 1000, 8), (100_003, 1000, 10_000, 1000))
  catalog = with_missing(products, dead, lists_back_every: 1)
  reports = List.filled_by(100, seed => {
    catalog.survey(draw(8, products, seed), budget, seed, Options { min_walkers }).report
  })

  means = reports.map(report => shares_in(report).mean_links())
  expect 5.5 <= median(means) <= 6.5

  ranges = reports.map(report => ranges_in(report).mean_links())
  expect mostly_hold(ranges, 6.01) and median_width(ranges) < 1.0
}

const first_page = 50_021
const first_leaf = first_page + 10
const first_dead = first_leaf + 50_000

// The products are followed by ten category pages, their leaves, and nodes that don't exist.
fn category_links(node: Int) -> List<Int> {
  if node >= first_dead { return [] }
  if node >= first_leaf { return [first_page + (node - first_leaf) / 5000] }
  if node < first_page {
    is_listed = node % 10 == 0 and node < 50_000
    return related(node, first_page) + if is_listed { [first_page + node % 100 / 10] } else { [] }
  }

  page = node - first_page
  List.filled_by(5000, i => first_leaf + 5000 * page + i)
    + List.filled_by(500, i => 100 * i + 10 * page)
    + List.filled_by(250, i => first_dead + 250 * page + i)
}

test "the mean's range holds where category pages have a few dead links" {
  set_time_limit(600s)
  reports = trials.reports(100_031, 8, each(2000, 10_000), node => category_links(node))
  expect mostly_hold(reports.map(report => ranges_in(report).mean_links()), 3.125)
}

// The budgets go from far too few lookups for a size to plenty.
test "however a page is met, it counts as about one node if most of its links are live" {
  set_time_limit(600s)
  most_dead_in_100 = each(1, 10, 40)
  var near = 0, held = 0
  for seed in 0..100 {
    var rng = random.stream(seed, most_dead_in_100)
    products = 10_001 + 2 * rng.below(20_000)
    lists_back_every = 1 + rng.below(4)
    live = products.ceil_div(lists_back_every)
    dead = 1 + rng.below(live * most_dead_in_100 / (100 - most_dead_in_100))
    starts = draw(8, products, seed) + if rng.chance(0.5) { [index] } else { [] }
    options = Options { min_walkers: if rng.chance(0.5) { 8 } else { 2 + rng.below(200) } }
    outcome = with_missing(products, dead, lists_back_every)
      .survey(starts, 500 << rng.below(4), seed, options)
    near += Int(0.5 < outcome.share("index") * F64(products + 1) < 2.0)

    range = ranges_in(outcome.report).mean_links()
    held += Int(holds(range, F64(4 * products + 2 * live + dead) / F64(products + 1)))
  }

  expect near >= 95 and held >= 85
}
