// What's true of the ranges in any report, whatever the graph.
import graphwalk { Options, Range, Report, Survey }
import ./helpers/catalogs { draw, index, with_missing }
import ./helpers/graphs { Graph, side_by_side }
import ./helpers/runs { Run }

pub fn check_ranges(report: Report<Int>) {
  expect (report.ranges is none) == (report.shares is none)
  shares = report.shares else return
  ranges = report.ranges else return
  check_size(report)

  is_explored = report.size is :exact(_)
  for name in shares.traits.keys().first_items(10) + ["unheard of"] {
    check_range(ranges.of_trait(name), shares.of_trait(name), 1.0, is_explored)
  }

  check_range(ranges.mean_links(), shares.mean_links(), F64.max_value(), is_explored)
  for (low, high) in [(0, 0), (2, 2), (1, 3), (0, 1_000_000), (1, Int.max_value()), (-5, -1)] {
    check_range(ranges.with_links(low, high), shares.with_links(low, high), 1.0, is_explored)
  }

  expect ranges.with_links(3, 2) == Range { low: 0.0, high: 0.0 }
  whole = shares.with_links(0)
  expect ranges.with_links(0) == Range { low: whole, high: if is_explored { whole } else { 1.0 } }
}

fn check_range(range: Range, estimate: F64, top: F64, is_explored: Bool) {
  expect 0.0 <= range.low <= estimate <= range.high <= top
  expect (range.low == range.high) == is_explored
}

fn check_size(report: Report<Int>) {
  size = report.ranges?.size
  match report.size {
    :withheld => expect size is none
    :exact(count) =>
      expect size is some(range) and range.low == F64(count) and range.high == F64(count)
    :estimated(count) => {
      range = size else panic("an estimated size has no range")
      expect F64(report.nodes_known) <= range.low <= count
      expect (range.high is none) == report.cautions.has(:few_starts)
      if range.high is some(high) { expect count < high and high.is_finite() }
    }
  }
}

type Shape = hubs | path | clusters | index_page
type PartSize = Int where 1 <= it <= 400
type StartCount = Int where 1 <= it <= 20
type WalkerCount = Int where 2 <= it <= 40
type RepeatCount = Int where 1 <= it <= 100

data Part { shape: Shape, size: PartSize, starts: StartCount }

type Parts = List<Part> where 1 <= it.size <= 4

fn Part.graph(self) -> Graph {
  match @shape {
    :hubs => graphs.with_hubs(@size, 1)
    :path => graphs.path(@size)
    :clusters => graphs.clustered(@size.ceil_div(20), 1)
    :index_page => {
      var graph = side_by_side(graphs.path(3), Graph.new(@size))
      graph.links[0].extend(List.filled_by(@size, i => 3 + i))
      graph
    }
  }
}

test "the ranges keep their rules at every stage, on graphs of several parts" (
  parts: Parts,
  min_walkers: WalkerCount,
  min_repeats: RepeatCount,
  seed: Int,
) {
  set_time_limit(120s)
  var graph = Graph.new(0), starts = List<Int>()
  for part in parts {
    starts.extend(List.filled_by(part.starts, i => graph.links.size + i * part.size / part.starts))
    graph = side_by_side(graph, part.graph())
  }

  var run = Run<Int>.new(starts, 2000, seed, Options { min_walkers, min_repeats }), lookups = 1
  while run.advance_to(lookups, node => graph.look_up(node)) {
    check_ranges(run.survey.report())
    lookups += max(lookups / 4, 1)
  }

  check_ranges(run.survey.report())
}

test "the ranges keep their rules beside a large index" {
  starts = [index] + draw(each(0, 1, 7), 1009, 1)
  catalog = with_missing(1009, 100_000, lists_back_every: each(1, 2000))
  check_ranges(catalog.survey(starts, each(9, 100, 2500), 1).report)
}

test "a stray start whose walkers haven't moved leaves some doubt" {
  var survey = Survey<Int>.new([0, 1, 2, 3], 10)
  for node in 0..3 {
    _ = survey.next(_ => 0)
    survey.answer(node, if node == 0 { [9] } else { [] }, ["any"])
  }

  for (node, neighbor) in [(3, 4), (9, 0)] {
    expect survey.next(_ => 0) == node
    survey.answer(node, [neighbor], ["any"])
  }

  expect survey.report().ranges is not none
  check_ranges(survey.report())
}

test "asking for ranges changes nothing, and takes no lookups or random numbers" (seed: Int) {
  graph = graphs.with_hubs(300, seed)
  starts = draw(20, 300, seed)
  quiet = graph.survey(starts, 100, seed)
  var asking = Run<Int>.new(starts, 100, seed)
  for node in quiet.asked {
    expect asking.ask() == node
    check_ranges(asking.survey.report())
    asking.answer(asked => graph.look_up(asked))
  }

  expect asking.ask() is none and asking.outcome() == quiet
}
