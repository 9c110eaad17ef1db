// Surveys each graph with 100 seeds, and sees how often a range holds the truth and how wide it is.
import graphwalk { Ranges, Report, SizeRange, Survey }
import random
import ./catalogs { draw, index, related, survey_apart, with_missing }
import ./graphs

const seeds = 100

fn traits_of(product: Int) -> List<Text> {
  var traits: List<Text> = ["product"]
  if product % 4 == 0 { traits.push("on sale") }
  if product < 25_000 { traits.push("garden") }
  traits
}

// Reports on surveys of `count` products, from starts that are drawn at random.
fn trials(
  count: Int,
  start_count: Size,
  budget: Int,
  links: fn(Int) -> List<Int>,
) -> List<Report<Int>> {
  List.filled_by(seeds, seed => {
    var survey = Survey<Int>.new(draw(start_count, count, seed), budget), rng = random.new(seed)
    while survey.next(n => rng.below(n)) is some(node) {
      survey.answer(node, links(node), traits_of(node))
    }

    survey.report()
  })
}

fn ranges_in(report: Report<Int>) -> Ranges { report.ranges else panic("there are no ranges") }

fn median(numbers: [F64]) -> F64 { numbers.sorted_by(number => number)[numbers.size / 2] }

// A size that's withheld, or whose range has no high end, doesn't count as holding.
fn size_holds(reports: [Report<Int>], truth: Int) -> Bool {
  reports.count(report => {
    report.ranges?.size is some(range)
      and range.high is some(high)
      and range.low <= F64(truth) <= high
  }) >= 85
}

fn size_ratio(reports: [Report<Int>]) -> F64 {
  median(reports.map(report => {
    range = ranges_in(report).size else return F64.infinity()
    (range.high else F64.infinity()) / range.low
  }))
}

test "a catalog, after 1,000 lookups" {
  set_time_limit(120s)
  reports = trials(100_003, 8, 1000, product => related(product, 100_003))
  for report in reports {
    expect report.size == :withheld and ranges_in(report).size is none
    expect report.nodes_known == 1000
  }
}

test "a catalog, after 10,000 lookups" {
  set_time_limit(300s)
  reports = trials(100_003, 8, 10_000, product => related(product, 100_003))
  expect size_holds(reports, 100_003) and size_ratio(reports) <= 4.0
  expect reports.all(report => report.cautions == [])
}

test "tight clusters, after 10,000 lookups" {
  set_time_limit(300s)
  graph = graphs.clustered(500, 1, width: 200, far: 0.01)
  reports = trials(100_000, 8, 10_000, product => graph.links[product])
  expect size_holds(reports, 100_000)
}

test "a graph with hubs" {
  set_time_limit(300s)
  graph = graphs.with_hubs(100_000, 1)
  reports = trials(100_000, 8, 10_000, product => graph.links[product])
  expect size_holds(reports, 100_000) and size_ratio(reports) <= 1.7
}

test "two catalogs that aren't linked" {
  set_time_limit(300s)
  parts = [(10_007, 4), (30_011, 4)]
  reports = List.filled_by(seeds, seed => survey_apart(parts, 8000, seed))
  expect size_holds(reports, 40_018)
  expect reports.all(report => report.cautions == [] and report.groups == 2)
  for seed in 0..seeds {
    expect survey_apart(parts, 100, seed).cautions == [:not_joined]
  }
}

test "an endless line, from one start" {
  set_time_limit(120s)
  var survey = Survey<Int>.new([0], 20_000), rng = random.new(each(0..3))
  while survey.next(n => rng.below(n)) is some(node) {
    survey.answer(node, [node - 1, node + 1], traits_of(node))
  }

  report = survey.report()
  expect report.cautions == [:few_starts, :step_limit] and report.nodes_known == survey.lookups()
  expect report.size is :estimated(_)
  expect ranges_in(report).size is some(range)
    and range.low >= F64(report.nodes_known)
    and range.high is none
}

test "a catalog with an index" {
  set_time_limit(120s)
  catalog = with_missing(100_003, 100_000)
  outcomes =
    List.filled_by(seeds, seed => catalog.survey([index] + draw(7, 100_003, seed), 1000, seed))
  for outcome in outcomes {
    expect outcome.report.cautions == [:not_joined, :stuck]
    expect outcome.report.nodes_known == 1000 - outcome.missing
  }
}

test "a graph that's explored" {
  report = with_missing(101, 500).survey([index], 5000, each(0..seeds)).report
  expect report.cautions == [] and report.nodes_known == 102
  expect ranges_in(report).size == SizeRange { low: 102.0, high: 102.0 }
}
