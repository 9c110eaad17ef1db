// Compares a survey with a plain search of the graph, after every call and at every budget.
import graphwalk { Caution, Options, Survey }
import ./helpers/checks { check_ranges }
import ./helpers/graphs { Graph, SmallNode, Strand }
import ./helpers/runs { Run }

// The graph as far as these nodes' answers show it.
fn revealed(graph: Graph, answered: [Int]) -> Graph {
  var known = Graph.new(graph.links.size)
  for node in answered { known.links[node] = graph.links[node] }
  known
}

fn is_explored(graph: Graph, starts: [Int], answered: [Int]) -> Bool {
  graph.reachable(starts)
    .all(node => answered.has(node) and graph.links[node].all(to => answered.has(to)))
}

// These graphs are too small for a part to stand alone, so the unfinished parts make one region.
fn true_cautions(
  survey: Survey<Int>,
  known: Graph,
  starts: [Int],
  answered: [Int],
) -> List<Caution> {
  unfinished = Set.of(starts).keys().filter(start => not is_explored(known, [start], answered))
  first = unfinished.first() else return []

  var cautions = List<Caution>()
  if unfinished.size < 4 { cautions.push(:few_starts) }
  if not unfinished.all(start => known.reachable([first]).has(start)) { cautions.push(:not_joined) }
  if survey.ending == :step_limit { cautions.push(:step_limit) }
  cautions
}

fn check_report(survey: Survey<Int>, graph: Graph, starts: [Int], answered: [Int]) {
  report = survey.report()
  check_ranges(report)

  known = revealed(graph, answered)
  expect report.groups == Set.of(starts.map(start => known.reachable([start]).keys().sorted())).size
  expect report.nodes_known == known.reachable(starts.filter(start => answered.has(start))).size

  reachable = graph.reachable(starts)
  if is_explored(graph, starts, answered) {
    expect report.size == :exact(reachable.size) and report.repeats == 0
    expect report.shares is some(shares)
      and reachable.all(node => shares.of_trait("node {node}") == 1.0 / F64(reachable.size))
  } else {
    expect report.size is not :exact(_)
  }

  if report.size is :estimated(nodes) { expect nodes >= F64(known.reachable(starts).size) }
  if report.shares is some(shares) {
    expect shares.of_trait("any") == 1.0
    expect answered.all(node => reachable.has(node) or not shares.traits.has("node {node}"))
    expect report.cautions == true_cautions(survey, known, starts, answered)
  } else {
    expect report.cautions == []
  }
}

fn check_survey(graph: Graph, starts: [Int], budget: Int, options: Options, seed: Int) {
  var run = Run<Int>.new(starts, budget, seed, Options { ..options, min_repeats: 1 })
  var answered = List<Int>()
  check_report(run.survey, graph, starts, answered)
  while run.ask() is some(node) {
    expect run.survey.ending is none and not is_explored(graph, starts, answered)
    known_before = run.survey.report().nodes_known
    check_report(run.survey, graph, starts, answered)
    run.answer(asked => graph.look_up(asked))
    answered.push(node)
    check_report(run.survey, graph, starts, answered)
    expect run.survey.report().nodes_known >= known_before
  }

  ended = run.outcome()
  check_report(run.survey, graph, starts, answered)
  expect ended.draws <= budget * options.steps_per_lookup
  if is_explored(graph, starts, answered) {
    expect ended.ending == :explored
  } else if answered.size == budget {
    expect ended.ending == :budget_spent
  } else {
    expect ended.ending == :step_limit and ended.draws == budget * options.steps_per_lookup
  }

  expect run.survey.next(_ => panic("a survey that has ended draws no numbers")) is none
  expect run.outcome() == ended
}

// With many more strands than nodes, nearly every tangle would be in one piece.
type FewStrands = List<Strand> where it.size <= 12
type Starts = List<SmallNode> where 1 <= it.size <= 4

test "every report and ending is true of the graph" (
  strands: FewStrands,
  starts: Starts,
  seed: Int,
) {
  for budget in Set.of(starts).size..=8 {
    // Seven nodes can't give eight walkers a repeat each, so an estimated size takes fewer walkers.
    for (steps_per_lookup, min_walkers) in [(1, 8), (100, 8), (1, 2), (100, 2)] {
      check_survey(
        graphs.tangle(strands),
        starts.map(start => Int(start)),
        budget,
        Options { steps_per_lookup, min_walkers },
        seed,
      )
    }
  }
}

test "every report and ending is true of each graph of three nodes" {
  var graph = Graph.new(3)
  for from in 0..3 {
    for to in 0..3 {
      if from != to and each(false, true) { graph.links[from].push(to) }
    }
  }

  for start_count in 1..=3 {
    for budget in start_count..=4 {
      for min_walkers in [2, 8] {
        options = Options { steps_per_lookup: 1, min_walkers }
        check_survey(graph, List.filled_by(start_count, node => node), budget, options, budget)
      }
    }
  }
}

test "a size isn't exact while the far end of a path is unseen" {
  check_survey(graphs.path(9), [0], each(1..=9), Options {}, 1)
}

test "starts that are known to be joined are one group, even while another is to be looked up" {
  var survey = Survey<Int>.new([0, 1, 2], 5)
  for (node, neighbor, groups) in [(0, 1, 3), (1, 0, 2), (2, 3, 2)] {
    expect survey.next(_ => 0) == node
    survey.answer(node, [neighbor])
    expect survey.report().groups == groups
  }
}
