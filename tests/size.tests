// When a size is withheld, estimated or exact, and how near an estimate is to the truth.
import graphwalk { Options, Report, Survey }
import ./helpers/graphs { SmallNode, Strand }
import ./helpers/runs { Answer, Run }

fn estimated(report: Report<Int>) -> F64 {
  :estimated(nodes) = report.size else panic("the size wasn't estimated")
  nodes
}

test "the size of a graph with hubs is estimated from a quarter of it, and is right on average" {
  graph = graphs.with_hubs(10_000, 1)
  sizes = List.filled_by(20, seed => estimated(graph.report([9999], 2500, seed)))
  expect sizes.all(size => 6500.0 < size < 14_000.0)
  expect 9500.0 < sizes.sum() / 20.0 < 10_500.0
}

test "the size is withheld exactly until there are enough repeats" {
  graph = graphs.with_hubs(2000, 1)
  min_repeats = each(1, 30)
  var run = Run<Int>.new([5, 1999], 400, 1, Options { min_repeats })
  while run.ask() is not none {
    report = run.survey.report()
    expect report.size is not :exact(_)
    expect (report.size is :withheld) == (report.repeats < min_repeats)
    run.answer(node => Answer { neighbors: graph.links[node] })
  }

  expect run.survey.report().size is :estimated(_)
}

test "walkers that only retrace their own steps give no size" {
  report = graphs.path(8000).report(List.filled_by(8, i => 500 + 1000 * i), 400, 1)
  expect report.size == :withheld and report.repeats == 0
}

test "walkers that set out together don't take their own cluster for the whole graph" {
  graph = graphs.clustered(2500, 1)
  for seed in 0..10 {
    expect graph.report([100 * seed], 300, seed).size == :withheld
    expect graph.report([100 * seed, 20_000, 40_000], 300, seed).size == :withheld
  }
}

test "a size isn't exact while a start is still to be looked up" {
  var survey = Survey<Int>.new([0, 1], 5)
  _ = survey.next(_ => 0)
  survey.answer(0, [])
  expect survey.report().size == :withheld
}

test "starts in tiny pieces don't pass for repeat encounters" {
  var graph = graphs.with_hubs(10_000, 1)
  graph.add_clique(40)
  graph.add_clique(1)
  expect graph.report([9999, 10_000, 10_040], 150, 1).size == :withheld
  expect 7000.0 < estimated(graph.report([9999, 10_000, 10_040], 2000, 1)) < 13_000.0
}

test "with budget to spare, the size is the exact count of reachable nodes" (
  strands: List<Strand>,
  starts: (SmallNode, SmallNode),
  seed: Int,
) {
  graph = graphs.tangle(strands)
  expect graph.report([starts.0, starts.1], 1000, seed).size
    == :exact(graph.reachable([starts.0, starts.1]).size)
}

test "a crowd of walkers from one start doesn't take its first few steps for the whole graph" {
  outcome = graphs.with_hubs(10_000, 1).survey([9999], 300, 1, Options { min_walkers: 1000 })
  expect outcome.report.size == :withheld
}

test "however many walkers set out, a size that's released is near the truth" {
  graph = graphs.with_hubs(20_000, 1)
  min_walkers = each(2, 8, 60, 200, 1000, 5000, 50_000)
  seed = each(0..3)
  starts = List.filled_by(each(1, 2, 5), i => 19_999 - 3000 * i - 700 * seed)
  var run = Run<Int>.new(starts, 12_800, seed, Options { min_walkers }), lookups = 100
  while run.advance_to(lookups, node => Answer { neighbors: graph.links[node] }) {
    if run.survey.report().size is :estimated(nodes) { expect 0.33 < nodes / 20_000.0 < 3.0 }
    lookups *= 2
  }

  if min_walkers <= 1000 { expect run.survey.report().size is :estimated(_) }
}

test "the size is near the truth where most of every node's links run one way" {
  var graph = graphs.side_by_side(graphs.with_hubs(5000, 1), graphs.Graph.new(150))
  for node in 0..5000 { graph.links[node].extend(List.filled_by(150, i => 5000 + i)) }

  sizes = List.filled_by(5, seed => estimated(graph.report([4999, 4000, 3000, 2000], 2000, seed)))
  expect 4000.0 < sizes.sum() / 5.0 < 6000.0
}

test "walkers that are stuck side by side don't shut each other out of the rest" (
  strands: List<Strand>,
  starts: (SmallNode, SmallNode),
  seed: Int,
) {
  var graph = graphs.side_by_side(graphs.tangle(strands), graphs.Graph.new(700))
  for node in 0..7 {
    graph.links[node].extend(List.filled_by(100, i => 7 + 100 * node + i))
  }

  expect graph.report([starts.0, starts.1], 10_000, seed).size
    == :exact(graph.reachable([starts.0, starts.1]).size)
}
