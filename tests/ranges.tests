// Surveys each graph with 100 seeds, and sees how often a range holds the truth and how wide it is.
import graphwalk { Range, Report, SizeRange }
import ./helpers/archipelagos { survey_apart }
import ./helpers/catalogs { draw, index, related, with_missing }
import ./helpers/graphs
import ./helpers/results { median, median_width, ranges_in }
import ./helpers/runs
import ./helpers/trials { mostly_hold, seeds, sizes_mostly_hold, with_traits }

fn of_trait(reports: [Report<Int>], name: Str) -> List<Range> {
  reports.map(report => ranges_in(report).of_trait(name))
}

const catalog_on_sale = 25_001.0 / 100_003.0

fn size_ratio(reports: [Report<Int>]) -> F64 {
  median(reports.map(report => {
    range = ranges_in(report).size else return F64.infinity()
    (range.high else F64.infinity()) / range.low
  }))
}

test "a catalog, after 1,000 lookups" {
  set_time_limit(120s)
  reports = trials.reports(100_003, 8, 1000, product => related(product, 100_003))
  for report in reports {
    expect report.size == :withheld and ranges_in(report).size is none
    expect report.nodes_known == 1000
    expect median_width([ranges_in(report).mean_links()]) > 0.0
  }

  on_sale = of_trait(reports, "on sale")
  expect mostly_hold(on_sale, catalog_on_sale) and median_width(on_sale) <= 0.12

  never_met = of_trait(reports, "unheard of")
  expect never_met.all(range => range.low == 0.0 and range.high > 0.0)
    and median_width(never_met) <= 0.02

  always_met = of_trait(reports, "product")
  expect always_met.all(range => range.low < 1.0 and range.high == 1.0)
    and median_width(always_met) <= 0.02
}

test "a catalog, after 10,000 lookups" {
  set_time_limit(300s)
  reports = trials.reports(100_003, 8, 10_000, product => related(product, 100_003))
  expect sizes_mostly_hold(reports, 100_003) and size_ratio(reports) <= 4.0
  expect reports.all(report => report.cautions == [])

  on_sale = of_trait(reports, "on sale")
  expect mostly_hold(on_sale, catalog_on_sale) and median_width(on_sale) <= 0.04
}

test "tight clusters, after 10,000 lookups" {
  set_time_limit(300s)
  graph = graphs.tight_clusters()
  reports = trials.reports(100_000, 8, 10_000, product => graph.links[product])
  expect sizes_mostly_hold(reports, 100_000)

  on_sale = of_trait(reports, "on sale")
  garden = of_trait(reports, "garden")
  expect mostly_hold(on_sale, 0.25) and mostly_hold(garden, 0.25)
  expect 3.0 * median_width(on_sale) <= median_width(garden) <= 0.35
}

test "tight clusters, after 1,000 lookups" {
  set_time_limit(120s)
  graph = graphs.tight_clusters()
  expect mostly_hold(
    of_trait(trials.reports(100_000, 8, 1000, product => graph.links[product]), "garden"),
    0.25,
  )
}

test "a graph with hubs" {
  set_time_limit(300s)
  graph = graphs.with_hubs(100_000, 1)
  reports = trials.reports(100_000, 8, 10_000, product => graph.links[product])
  expect sizes_mostly_hold(reports, 100_000) and size_ratio(reports) <= 1.7

  few_links = reports.map(report => ranges_in(report).with_links(1, 3))
  expect mostly_hold(few_links, F64(graph.links.count(links => 1 <= links.size <= 3)) / 100_000.0)
  expect median_width(few_links) <= 0.04

  means = reports.map(report => ranges_in(report).mean_links())
  expect mostly_hold(means, F64(graph.links.sum(links => links.size)) / 100_000.0)
    and median_width(means) <= 0.25
}

// The estimates are a little skewed when each walker has taken about ten steps.
test "a graph with hubs, from thousands of starts" {
  set_time_limit(300s)
  graph = graphs.with_hubs(100_000, 1)
  reports = trials.reports(100_000, 2000, 25_000, product => graph.links[product])
  means = reports.map(report => ranges_in(report).mean_links())
  expect mostly_hold(means, F64(graph.links.sum(links => links.size)) / 100_000.0)
    and median_width(means) <= 0.25
}

test "two catalogs that aren't linked" {
  set_time_limit(300s)
  parts = [(10_007, 4), (30_011, 4)]
  reports = List.filled_by(seeds, seed => survey_apart(parts, 8000, seed))
  expect sizes_mostly_hold(reports, 40_018)
  expect reports.all(report => report.cautions == [] and report.groups == 2)

  first = of_trait(reports, "first")
  expect mostly_hold(first, 10_007.0 / 40_018.0) and median_width(first) <= 0.6
  for seed in 0..seeds {
    expect survey_apart(parts, 100, seed).cautions == [:not_joined]
  }
}

test "a small catalog beside a large one whose size is still withheld" {
  set_time_limit(120s)
  reports = List.filled_by(seeds, seed => survey_apart([(1009, 4), (500_009, 4)], 3000, seed))
  expect reports.all(report => report.size == :withheld)

  first = of_trait(reports, "first")
  expect mostly_hold(first, 1009.0 / 501_018.0) and median_width(first) <= 0.3
}

test "one stray start among many doesn't leave every share in doubt" {
  set_time_limit(120s)
  reports = List.filled_by(seeds, seed => survey_apart([(503, 1), (10_007, 20)], 5000, seed))
  expect reports.all(report => report.cautions.has(:few_starts))

  first = of_trait(reports, "first")
  expect mostly_hold(first, 503.0 / 10_510.0) and median_width(first) <= 0.3
}

test "nor do two stray starts, whose walkers can't meet" {
  set_time_limit(120s)
  parts = [(503, 1), (503, 1), (10_007, 20)]
  first = of_trait(List.filled_by(seeds, seed => survey_apart(parts, 5500, seed)), "first")
  expect mostly_hold(first, 503.0 / 11_013.0) and median_width(first) <= 0.6
}

test "many starts on a ring give ranges that hold, even if they're given in order" {
  set_time_limit(120s)
  reports = List.filled_by(seeds, seed => {
    runs.survey(draw(320, 100_000, seed).sorted(), 2000, seed, node => {
      with_traits(node, [node + 1, node + 99_999].map(n => n % 100_000))
    }).report
  })

  expect mostly_hold(of_trait(reports, "garden"), 0.25)
}

test "an endless line, from one start" {
  set_time_limit(120s)
  outcome = runs.survey([0], 20_000, each(0..3), node => with_traits(node, [node - 1, node + 1]))
  report = outcome.report
  expect report.cautions == [:few_starts, :step_limit] and report.nodes_known == outcome.lookups
  expect report.size is :estimated(_)
  expect ranges_in(report).size is some(range)
    and range.low >= F64(report.nodes_known)
    and range.high is none
  expect median_width(of_trait([report], "on sale")) > 0.0
}

test "a catalog with an index" {
  set_time_limit(120s)
  catalog = with_missing(100_003, 100_000)
  outcomes =
    List.filled_by(seeds, seed => catalog.survey([index] + draw(7, 100_003, seed), 1000, seed))
  for outcome in outcomes {
    expect outcome.report.cautions == [:not_joined, :stuck]
    expect outcome.report.nodes_known == 1000 - outcome.missing
  }

  on_sale = of_trait(outcomes.map(outcome => outcome.report), "on sale")
  expect mostly_hold(on_sale, 25_001.0 / 100_004.0) and median_width(on_sale) <= 0.12

  // The index adds about 1 to the mean, but how much depends on the size, which is withheld.
  expect mostly_hold(outcomes.map(outcome => ranges_in(outcome.report).mean_links()), 5.0)
}

test "a graph that's explored" {
  report = with_missing(101, 500).survey([index], 5000, each(0..seeds)).report
  expect report.cautions == [] and report.nodes_known == 102
  expect ranges_in(report).size == SizeRange { low: 102.0, high: 102.0 }
  expect ranges_in(report).of_trait("on sale") == Range { low: 26.0 / 102.0, high: 26.0 / 102.0 }
  expect ranges_in(report).of_trait("unheard of") == Range { low: 0.0, high: 0.0 }
}
