// Pins the exact answers of a few surveys, so that a change that's meant to move none can't.
import graphwalk { Problem, Range, Report }
import json { Json }
import ./helpers/catalogs { product, related }
import ./helpers/results { ranges_in, shares_in, size_range_in }
import ./helpers/runs { Answer, Outcome, Run }

const eight_starts: List<Int> = [10, 1300, 2500, 3900, 5500, 6800, 8200, 9700]

fn pinned<Node: Key + Copy + Owned>(
  starts: [Node],
  budget: Int,
  look_up: fn(Node) -> Answer<Node>,
) -> Outcome<Node> {
  var run = Run<Node>.with_numbers(starts, budget, :lehmer(1))
  run.finish(look_up)
  run.outcome()
}

fn plain_catalog() -> Outcome<Int> { pinned(eight_starts, 2000, node => product(node, 10_007)) }

fn rounded(places: Int, estimate: F64, range: Range) -> Text {
  "{estimate.to_fixed(places)}, from {range.low.to_fixed(places)} to {range.high.to_fixed(places)}"
}

fn size_in(report: Report<Int>) -> Text? {
  :estimated(nodes) = report.size else return none
  rounded(2, nodes, try size_range_in(report))
}

fn share_in(report: Report<Int>, name: Str) -> Text {
  rounded(6, shares_in(report).of_trait(name), ranges_in(report).of_trait(name))
}

fn mean_in(report: Report<Int>) -> Text {
  rounded(4, shares_in(report).mean_links(), ranges_in(report).mean_links())
}

test "a catalog" {
  outcome = plain_catalog()
  report = outcome.report
  expect outcome.draws == 3699 and outcome.asked.last() == 8548
  expect report.repeats == 200 and report.groups == 1 and report.cautions == []
  expect size_in(report) == "8126.12, from 5654.26 to 11678.60"
  expect share_in(report, "on sale") == "0.245425, from 0.220879 to 0.271746"
}

test "the same catalog, with Texts for nodes" {
  by_text = pinned<Text>(eight_starts.map(start => "{start}"), 2000, node => {
    found = product(node.to_int() else panic("it isn't a number"), 10_007)
    Answer { neighbors: found.neighbors.map(neighbor => "{neighbor}"), traits: found.traits }
  })

  by_number = plain_catalog()
  expect by_text.asked == by_number.asked.map(node => "{node}")
  expect by_text.report.size == by_number.report.size
  expect by_text.report.shares == by_number.report.shares
  expect by_text.report.ranges == by_number.report.ranges
}

data Saved { report: Report<Int> }

Saved is Json

// An earlier version of the package wrote this, so never write it again to make the test pass.
const saved_report: [u8] = embed "saved_report.json"

test "the same catalog's report, as an earlier version saved it" {
  report = json.decode<Saved>(saved_report.utf8_lossy()).report
  expect report == plain_catalog().report
  expect share_in(report, "on sale") == "0.245425, from 0.220879 to 0.271746"
}

test "three catalogs that aren't linked" {
  outcome = pinned(eight_starts[..6] + [20_000, 30_000], 1000, node => {
    if node < 20_000 { return product(node, 10_007) }
    (first, count) = if node < 30_000 { (20_000, 11) } else { (30_000, 1009) }
    Answer { neighbors: related(node - first, count).map(link => first + link), traits: ["other"] }
  })

  report = outcome.report
  expect outcome.draws == 1736 and report.size == :withheld
  expect report.repeats == 0 and report.groups == 3 and report.cautions == [:not_joined]
  expect share_in(report, "other") == "0.162570, from 0.018668 to 0.662630"
}

test "a home page whose links are mostly dead" {
  home_links = List.filled_by(10_007, i => i) + List.filled_by(30_000, i => -2 - i)
  outcome = pinned(eight_starts, 3000, node => {
    if node < 0 {
      return Answer { neighbors: if node == -1 { home_links } else { [] } }
    }

    found = product(node, 10_007)
    Answer { ..found, neighbors: found.neighbors + [-1] }
  })

  report = outcome.report
  expect outcome.draws == 6975 and report.one_way_links.size == 265
  expect report.nodes_known == 2735 and report.cautions == [:stuck]
  expect size_in(report) == "9186.90, from 6898.65 to 12234.16"
  expect mean_in(report) == "9.3538, from 7.5664 to 11.1412"
}

test "starts that don't exist count as nodes" {
  outcome = pinned<Int>([1, 2, 50, -1, -2], 1000, node => {
    if node < 0 { Answer { neighbors: [] } } else { product(node, 101) }
  })

  report = outcome.report
  expect outcome.ending == :explored and outcome.lookups == 103
  expect report.size == :exact(103) and report.groups == 3 and report.cautions == []
  expect report.shares?.with_links(0, 0) == 2.0 / 103.0
  expect report.shares?.of_trait("on sale") == 26.0 / 103.0
}

test "the budget can't be cut to the lookups so far while a start is still to be requested" {
  var run = Run<Int>.with_numbers([1, 2, 50], 10, :lehmer(1))
  expect run.advance_to(1, node => product(node, 101))
  expect run.survey.set_budget(run.survey.lookups()) fails Problem.budget_too_small(3)
  expect run.survey.budget == 10

  run.survey.set_budget(3)
  run.finish(node => product(node, 101))
  expect run.asked == [1, 2, 50] and run.survey.ending == :budget_spent and run.draws == 0

  report = run.survey.report()
  expect report.shares is none and report.groups == 2 and report.nodes_known == 3
}
