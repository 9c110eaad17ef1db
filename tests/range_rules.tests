// What's true of the ranges in any report, whatever the graph.
import graphwalk { Options, Survey }
import ./helpers/catalogs { draw, index, with_missing }
import ./helpers/checks { check_ranges }
import ./helpers/graphs { Graph, side_by_side }
import ./helpers/runs { Run }

type Shape = hubs | path | clusters | index_page
type PartSize = Int where 1 <= it <= 400
type StartCount = Int where 1 <= it <= 20
type WalkerCount = Int where 2 <= it <= 40
type RepeatCount = Int where 1 <= it <= 100

data Part { shape: Shape, size: PartSize, starts: StartCount }

type Parts = List<Part> where 1 <= it.size <= 4

fn Part.graph(self) -> Graph {
  match @shape {
    :hubs => graphs.with_hubs(@size, 1)
    :path => graphs.path(@size)
    :clusters => graphs.clustered(@size.ceil_div(20), 1)
    :index_page => {
      var graph = side_by_side(graphs.path(3), Graph.new(@size))
      graph.links[0].extend(List.filled_by(@size, i => 3 + i))
      graph
    }
  }
}

test "the ranges keep their rules at every stage, on graphs of several parts" (
  parts: Parts,
  min_walkers: WalkerCount,
  min_repeats: RepeatCount,
  seed: Int,
) {
  set_time_limit(120s)
  var graph = Graph.new(0), starts = List<Int>()
  for part in parts {
    starts.extend(List.filled_by(part.starts, i => graph.links.size + i * part.size / part.starts))
    graph = side_by_side(graph, part.graph())
  }

  var run = Run<Int>.new(starts, 2000, seed, Options { min_walkers, min_repeats }), lookups = 1
  while run.advance_to(lookups, node => graph.look_up(node)) {
    check_ranges(run.survey.report())
    lookups += max(lookups / 4, 1)
  }

  check_ranges(run.survey.report())
}

test "the ranges keep their rules beside a large index" {
  starts = [index] + draw(each(0, 1, 7), 1009, 1)
  catalog = with_missing(1009, 100_000, lists_back_every: each(1, 2000))
  check_ranges(catalog.survey(starts, each(9, 100, 2500), 1).report)
}

test "a stray start whose walkers haven't moved leaves some doubt" {
  var survey = Survey<Int>.new([0, 1, 2, 3], 10)
  for node in 0..3 {
    _ = survey.next(_ => 0)
    survey.answer(node, if node == 0 { [9] } else { [] }, ["any"])
  }

  for (node, neighbor) in [(3, 4), (9, 0)] {
    expect survey.next(_ => 0) == node
    survey.answer(node, [neighbor], ["any"])
  }

  expect survey.report().ranges is not none
  check_ranges(survey.report())
}

test "asking for ranges changes nothing, and takes no lookups or random numbers" (seed: Int) {
  graph = graphs.with_hubs(300, seed)
  starts = draw(20, 300, seed)
  quiet = graph.survey(starts, 100, seed)
  var asking = Run<Int>.new(starts, 100, seed)
  for node in quiet.asked {
    expect asking.ask() == node
    check_ranges(asking.survey.report())
    asking.answer(asked => graph.look_up(asked))
  }

  expect asking.ask() is none and asking.outcome() == quiet
}
