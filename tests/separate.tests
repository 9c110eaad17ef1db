// Surveys graphs whose starts are in parts that aren't linked, and checks how those parts are
// weighed. joining.tests has the rule that a size waits for the starts to be joined.
import graphwalk { Report }
import random
import ./helpers/archipelagos { Archipelago, with_islands }
import ./helpers/catalogs { draw }
import ./helpers/graphs { Graph, side_by_side }
import ./helpers/results { holds, ranges_in, shares_in }
import ./helpers/runs { Answer, Run }

// The share that goes to the nodes numbered below `size`.
fn share_of_first(report: Report<Int>, size: Int) -> F64 {
  shares = shares_in(report)
  List.filled_by(size, node => shares.of_trait("node {node}")).sum()
}

test "two graphs that aren't linked count by their sizes, and not by their walkers" {
  graph = side_by_side(graphs.with_hubs(1000, 1), graphs.with_hubs(9000, 2))
  report = graph.report([0, 1000], 4500, each(0..5))
  expect report.groups == 2
  expect report.size is :estimated(nodes) and 8000.0 < nodes < 12_000.0
  expect share_of_first(report, 1000).is_near(0.1, 0.03)
}

test "repeats in a small graph don't release the size of a large one beside it" {
  graph = side_by_side(graphs.with_hubs(500, 1), graphs.path(10_000))
  starts = [0, 1, 2, 3] + List.filled_by(4, i => 1500 + 2000 * i)
  report = graph.report(starts, 520, each(0..5))
  expect report.size == :withheld and report.repeats == 0 and report.groups == 5
}

test "two small islands whose walkers never meet don't outweigh the mainland" {
  islands = side_by_side(graphs.with_hubs(500, 2), graphs.with_hubs(500, 3))
  graph = side_by_side(graphs.with_hubs(19_000, 1), islands)
  starts = List.filled_by(6, i => 3000 * i + 100) + [19_100, 19_600]
  expect share_of_first(graph.report(starts, 6000, each(0..3)), 19_000).is_near(0.95, 0.03)
}

test "a large graph with one walker counts for more than the nodes that it has seen" {
  graph = side_by_side(graphs.with_hubs(200, 1), graphs.with_hubs(19_800, 2))
  starts = List.filled_by(7, i => 25 * i) + [10_000]
  expect share_of_first(graph.report(starts, 800, each(0..3)), 200).is_near(0.01, 0.03)
}

test "many starts without links count for little, even while the others' trails are short" {
  graph = side_by_side(Graph.new(100), graphs.with_hubs(50_000, 1))
  starts = List.filled_by(100, i => i) + List.filled_by(200, i => 300 + 245 * i)
  report = graph.report(starts, 900, each(0..3))
  expect report.size == :withheld and share_of_first(report, 100) < 0.01
}

test "a small graph doesn't give the size of a large one before it stands alone" {
  graph = side_by_side(graphs.with_hubs(500, 1), graphs.with_hubs(50_000, 2))
  starts = [100, 200, 300, 400, 10_000, 20_000, 30_000, 40_000]
  expect graph.report(starts, 600, each(0..3)).size == :withheld
}

const mainland_size = 10_000

type StartCount = Int where 1 <= it <= 7
type IslandSize = Int where 100 <= it <= 300

data Island { size: IslandSize, is_path: Bool, starts: StartCount }

type Islands = List<Island> where 1 <= it.size <= 3

// A mainland and some much smaller islands, with the starts shared among them in any way.
data Lands { graph: Graph, starts: List<Int> }

fn spread(count: Size, first: Int, size: Int) -> List<Int> {
  List.filled_by(count, i => first + size * (2 * i + 1) / (2 * count))
}

fn Lands.new(mainland_starts: StartCount, islands: [Island]) -> Lands {
  var graph = graphs.with_hubs(mainland_size, 1), starts = spread(mainland_starts, 0, mainland_size)
  for island in islands {
    starts.extend(spread(island.starts, graph.links.size, island.size))
    land = if island.is_path { graphs.path(island.size) } else { graphs.with_hubs(island.size, 2) }
    graph = side_by_side(graph, land)
  }

  Lands { graph, starts }
}

fn Lands.look_up(self, node: Int) -> Answer<Int> {
  Answer {
    neighbors: @graph.links[node],
    traits: [if node < mainland_size { "mainland" } else { "island" }],
  }
}

data Stage { report: Report<Int>, are_islands_explored: Bool }

// Reports each time that the lookups have doubled.
fn Lands.stages(self, seed: Int) -> List<Stage> {
  var run = Run<Int>.new(@starts, 3200, seed), stages = List<Stage>()
  while run.advance_to(200 << stages.size, node => @look_up(node)) {
    unseen = @graph.links.size - mainland_size - run.asked.count(node => node >= mainland_size)
    stages.push(Stage { report: run.survey.report(), are_islands_explored: unseen == 0 })
  }

  stages
}

test "the mainland counts for at least its walkers, and for its size once the rest is explored" (
  mainland_starts: StartCount,
  islands: Islands,
  seed: Int,
) {
  lands = Lands.new(mainland_starts, islands)
  by_size = F64(mainland_size) / F64(lands.graph.links.size)
  by_walkers = F64(mainland_starts) / F64(lands.starts.size)
  for stage in lands.stages(seed) {
    share = shares_in(stage.report).of_trait("mainland")
    expect share > by_walkers / 2.0
    if stage.are_islands_explored { expect share.is_near(by_size, 0.15) }
  }
}

test "a size that's released takes in the mainland, and isn't many times too large" (
  mainland_starts: StartCount,
  islands: Islands,
  seed: Int,
) {
  lands = Lands.new(mainland_starts, islands)
  for stage in lands.stages(seed) {
    if stage.report.size is :estimated(nodes) {
      expect 0.33 < nodes / F64(lands.graph.links.size) < 3.0
    }
  }
}

data Verdict { holds: Bool, is_joined: Bool }

// Surveys from random starts, and judges the range for the islands' share of what's reachable.
fn verdict_on(archipelago: Archipelago, start_count: Size, budget: Int, seed: Int) -> Verdict {
  starts = draw(start_count, archipelago.node_count(), seed)
  report = runs.survey(starts, budget, seed, node => archipelago.look_up(node)).report
  Verdict {
    holds: holds(ranges_in(report).of_trait("other"), archipelago.other_share(starts)),
    is_joined: not report.cautions.has(:not_joined),
  }
}

test "among many small islands, the range holds or the starts aren't called joined" {
  set_time_limit(300s)
  archipelago = with_islands(50_021, islands: 120, island_size: 101)
  verdicts = List.filled_by(100, seed => verdict_on(archipelago, 40, 8000, seed))
  expect verdicts.count(verdict => verdict.holds or not verdict.is_joined) >= 95
}

test "whatever the separate parts, ranges hold as promised once the starts are called joined" {
  set_time_limit(300s)
  verdicts = List.filled_by(300, seed => {
    var rng = random.stream(seed, 0)
    mainland = 3001 + 2 * rng.below(5000)
    island_size = (4 << rng.below(9)) + 1
    islands = 1 + rng.below(mainland / island_size)
    archipelago = with_islands(mainland, islands, island_size)
    verdict_on(archipelago, 4 + rng.below(40), 500 << rng.below(5), seed)
  })

  joined = verdicts.filter(verdict => verdict.is_joined)
  expect joined.size >= 100
  expect 100 * joined.count(verdict => verdict.holds) >= 90 * joined.size
}
