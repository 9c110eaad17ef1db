import graphwalk { Options, Problem, Survey }
import random
import ./graphs { Graph, SmallNode, Strand }

test "a survey needs a start, and a budget that covers each different one" {
  expect Survey<Int>.new([], 10) fails :no_starts
  expect Survey<Int>.new([1, 2, 1], each(1, 0, Int.min_value())) fails :budget_too_small(2)
  expect Survey<Int>.new([1, 2, 1], 2).budget == 2
}

test "the starts are looked up first, and then the budget is spent to the last lookup" {
  var survey = Survey<Int>.new([900, 5, 900, 70], 200)
  asked = graphs.with_hubs(1000, 1).answer_all(edit survey, 1)
  expect asked[..3] == [900, 5, 70]
  expect asked.size == 200 and Set.of(asked).size == 200
  expect survey.lookups() == 200 and survey.ending == :budget_spent
  expect survey.next(_ => 0) is none
}

test "the same random numbers make the same requests, and others make others" {
  graph = graphs.with_hubs(1000, 1)
  runs = [7, 7, 8].map(seed => {
    var survey = Survey<Int>.new([0], 50)
    graph.answer_all(edit survey, seed)
  })

  expect runs[0] == runs[1] and runs[0] != runs[2]
}

// The requests of plain frontier sampling with eight walkers, up to the first try of a one-way
// link.
fn plain_requests(graph: Graph, starts: [Int], steps: Int, seed: Int) -> List<Int> {
  var rng = random.new(seed), asked = Set.of(starts)
  var walkers = List.filled_by(8, walker => starts[walker % starts.size])
  for _ in 0..steps {
    var moves = List<(Int, Int)>()
    for walker, from in walkers {
      for to in Set.of(graph.links[from]) {
        if to != from { moves.push((walker, to)) }
      }
    }

    if moves.is_empty() { break }
    (walker, to) = moves[rng.below(moves.size)]
    asked.add(to)
    if not graph.links[to].has(walkers[walker]) { break }
    walkers[walker] = to
  }

  asked.keys()
}

test "until a one-way link is tried, the requests are those of plain frontier sampling" (
  one_way_count: u8,
  seed: Int,
) {
  var graph = graphs.side_by_side(graphs.with_hubs(500, 1), Graph.new(one_way_count))
  for to in 500..graph.links.size { graph.links[5].push(to) }

  var survey = Survey<Int>.new([499, 250], 102)
  expected = plain_requests(graph, [499, 250], 100, seed)
  expect graph.answer_all(edit survey, seed)[..expected.size] == expected
}

test "a call that's out of turn is refused, and the survey can carry on" {
  var survey = Survey<Text>.new(["a"], 5)
  expect survey.answer("a", ["b"]) fails :not_requested
  expect survey.next(_ => 0) == "a"
  expect survey.next(_ => 0) fails :awaiting_answer
  expect survey.answer("b", ["a"]) fails :not_requested
  expect survey.pending() == "a" and survey.lookups() == 1

  survey.answer("a", ["b"])
  expect survey.pending() is none
  expect survey.answer("a", ["c"]) fails :not_requested
  expect survey.next(_ => 0) == "b"
}

test "a random number outside the range is refused, and costs no lookup" {
  var survey = Survey<Text>.new(["a"], 5, Options { min_walkers: 2 })
  _ = survey.next(_ => 0)
  survey.answer("a", ["b"])
  expect survey.next(n => n) fails :bad_random_number(2)
  expect survey.next(_ => -1) fails :bad_random_number(-1)
  expect survey.lookups() == 1 and survey.next(n => n - 1) == "b"
}

test "random numbers that trap the walkers end the survey at its step limit" {
  graph = graphs.path(10)
  var survey = Survey<Int>.new([0], 10, Options { steps_per_lookup: 3 }), draws = 0
  while survey.next(_ => {
    draws += 1
    0
  }) is some(node) {
    survey.answer(node, graph.links[node])
  }

  expect survey.ending == :step_limit and survey.lookups() == 2 and draws == 30
}

test "any graph's requests keep the rules, and its one-way links are reported" (
  strands: List<Strand>,
  starts: (SmallNode, SmallNode),
  spare: SmallNode,
  seed: Int,
) {
  graph = graphs.tangle(strands)
  var survey = Survey<Int>.new([starts.0, starts.1], 2 + spare)
  asked = graph.answer_all(edit survey, seed)
  expect asked.size <= 2 + spare and Set.of(asked).size == asked.size

  var one_way = List<(Int, Int)>()
  for from in asked {
    for to in asked {
      if graph.links[from].has(to) and not graph.links[to].has(from) { one_way.push((from, to)) }
    }
  }

  expect survey.report().one_way_links.map(link => (link.from, link.to)).sorted()
    == one_way.sorted()
}

test "nothing beyond a one-way link is looked up" {
  var graph = graphs.Graph.new(4)
  graph.join(0, 1)
  graph.links[1].push(2)
  graph.join(2, 3)

  var survey = Survey<Int>.new([0], 10)
  expect graph.answer_all(edit survey, 1) == [0, 1, 2]
  expect survey.report().one_way_links == [graphwalk.Link { from: 1, to: 2 }]
}

test "a survey ends once everything is explored, whether the budget is exact or unlimited" {
  var survey = Survey<Int>.new([0], each(12, Int.max_value()))
  expect graphs.path(12).answer_all(edit survey, 1).size == 12
  expect survey.ending == :explored
}

test "a start with no links is explored at once" {
  var survey = Survey<Int>.new([0], 10)
  expect graphs.Graph.new(1).answer_all(edit survey, 1) == [0]
  expect survey.ending == :explored
}

// They have 59 links each against the path's 2, so they would take nearly every step.
test "walkers in a small, dense piece don't use up the others' steps" {
  var graph = graphs.path(1000)
  graph.add_clique(60)
  var survey = Survey<Int>.new([500, 1000], 100)
  _ = graph.answer_all(edit survey, 1)
  expect survey.ending == :budget_spent
}

test "a problem's message has the number that it's about" {
  expect "{Problem.budget_too_small(3)}" == "the budget must be at least 3, to look up each start"
  expect "{Problem.bad_random_number(-1)}" == "the random number -1 is outside the range asked for"
}
