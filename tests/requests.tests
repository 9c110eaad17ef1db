// Which nodes a survey asks for, which calls it refuses, and why it ends.
import graphwalk { Options, Problem, Survey }
import random
import ./helpers/graphs { Graph, SmallNode, Strand }
import ./helpers/runs { Run }

test "a survey needs a start, and a budget that covers each different one" {
  expect Survey<Int>.new([], 10) fails :no_starts
  expect Survey<Int>.new([1, 2, 1], each(1, 0, Int.min_value())) fails :budget_too_small(2)
  expect Survey<Int>.new([1, 2, 1], 2).budget == 2
}

test "the starts are looked up first, and then the budget is spent to the last lookup" {
  graph = graphs.with_hubs(1000, 1)
  var run = Run<Int>.new([900, 5, 900, 70], 200, 1)
  run.finish(node => graph.look_up(node))
  expect run.asked[..3] == [900, 5, 70]
  expect run.asked.size == 200 and Set.of(run.asked).size == 200
  expect run.survey.lookups() == 200 and run.survey.ending == :budget_spent
  expect run.survey.next(_ => 0) is none
}

test "the same random numbers make the same requests, and others make others" {
  graph = graphs.with_hubs(1000, 1)
  asked = [7, 7, 8].map(seed => graph.survey([0], 50, seed).asked)
  expect asked[0] == asked[1] and asked[0] != asked[2]
}

// The requests of plain frontier sampling with eight walkers, up to the first try of a one-way
// link.
fn plain_requests(graph: Graph, starts: [Int], steps: Int, seed: Int) -> List<Int> {
  var rng = random.new(seed), asked = Set.of(starts)
  var walkers = List.filled_by(8, walker => starts[walker % starts.size])
  for _ in 0..steps {
    var moves = List<(Int, Int)>()
    for walker, from in walkers {
      for to in Set.of(graph.links[from]) {
        if to != from { moves.push((walker, to)) }
      }
    }

    if moves.is_empty() { break }
    (walker, to) = moves[rng.below(moves.size)]
    asked.add(to)
    if not graph.links[to].has(walkers[walker]) { break }
    walkers[walker] = to
  }

  asked.keys()
}

test "until a one-way link is tried, the requests are those of plain frontier sampling" (
  one_way_count: u8,
  seed: Int,
) {
  var graph = graphs.side_by_side(graphs.with_hubs(500, 1), Graph.new(one_way_count))
  for to in 500..graph.links.size { graph.links[5].push(to) }

  expected = plain_requests(graph, [499, 250], 100, seed)
  expect graph.survey([499, 250], 102, seed).asked[..expected.size] == expected
}

test "a call that's out of turn is refused, and the survey can carry on" {
  var survey = Survey<Text>.new(["a"], 5)
  expect survey.answer("a", ["b"]) fails :not_requested
  expect survey.next(_ => 0) == "a"
  expect survey.next(_ => 0) fails :awaiting_answer
  expect survey.answer("b", ["a"]) fails :not_requested
  expect survey.pending() == "a" and survey.lookups() == 1

  survey.answer("a", ["b"])
  expect survey.pending() is none
  expect survey.answer("a", ["c"]) fails :not_requested
  expect survey.next(_ => 0) == "b"
}

test "a random number outside the range is refused, and costs no lookup" {
  var survey = Survey<Text>.new(["a"], 5, Options { min_walkers: 2 })
  _ = survey.next(_ => 0)
  survey.answer("a", ["b"])
  expect survey.next(n => n) fails :bad_random_number(2)
  expect survey.next(_ => -1) fails :bad_random_number(-1)
  expect survey.lookups() == 1 and survey.next(n => n - 1) == "b"
}

test "random numbers that trap the walkers end the survey at its step limit" {
  graph = graphs.path(10)
  var run = Run<Int>.with_numbers([0], 10, :zeros, Options { steps_per_lookup: 3 })
  run.finish(node => graph.look_up(node))
  expect run.survey.ending == :step_limit and run.survey.lookups() == 2 and run.draws == 30
}

test "any graph's requests keep the rules, and its one-way links are reported" (
  strands: List<Strand>,
  starts: (SmallNode, SmallNode),
  spare: SmallNode,
  seed: Int,
) {
  graph = graphs.tangle(strands)
  outcome = graph.survey([starts.0, starts.1], 2 + spare, seed)
  asked = outcome.asked
  expect asked.size <= 2 + spare and Set.of(asked).size == asked.size

  var one_way = List<(Int, Int)>()
  for from in asked {
    for to in asked {
      if graph.links[from].has(to) and not graph.links[to].has(from) { one_way.push((from, to)) }
    }
  }

  expect outcome.report.one_way_links.map(link => (link.from, link.to)).sorted() == one_way.sorted()
}

test "nothing beyond a one-way link is looked up" {
  var graph = graphs.Graph.new(4)
  graph.join(0, 1)
  graph.links[1].push(2)
  graph.join(2, 3)

  outcome = graph.survey([0], 10, 1)
  expect outcome.asked == [0, 1, 2]
  expect outcome.report.one_way_links == [graphwalk.Link { from: 1, to: 2 }]
}

test "a survey ends once everything is explored, whether the budget is exact or unlimited" {
  outcome = graphs.path(12).survey([0], each(12, Int.max_value()), 1)
  expect outcome.asked.size == 12 and outcome.ending == :explored
}

test "a start with no links is explored at once" {
  outcome = Graph.new(1).survey([0], 10, 1)
  expect outcome.asked == [0] and outcome.ending == :explored
}

// They have 59 links each against the path's 2, so they would take nearly every step.
test "walkers in a small, dense piece don't use up the others' steps" {
  var graph = graphs.path(1000)
  graph.add_clique(60)
  expect graph.survey([500, 1000], 100, 1).ending == :budget_spent
}

test "a problem's message has the number that it's about" {
  expect "{Problem.budget_too_small(3)}" == "the budget must be at least 3, to look up each start"
  expect "{Problem.bad_random_number(-1)}" == "the random number -1 is outside the range asked for"
}
