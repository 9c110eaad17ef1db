import graphwalk { Survey }
import random
import ./helpers/catalogs { draw, related }
import ./helpers/graphs { side_by_side }
import ./helpers/results { holds, ranges_in, shares_in }

// The share that goes to the nodes numbered below `size`.
fn share_of_first(report: graphwalk.Report<Int>, size: Int) -> F64 {
  shares = shares_in(report)
  List.filled_by(size, node => shares.of_trait("node {node}")).sum()
}

test "two graphs that aren't linked count by their sizes, and not by their walkers" {
  graph = side_by_side(graphs.with_hubs(1000, 1), graphs.with_hubs(9000, 2))
  report = graph.report([0, 1000], 4500, each(0..5))
  expect report.groups == 2
  expect report.size is :estimated(nodes) and 8000.0 < nodes < 12_000.0
  expect share_of_first(report, 1000).is_near(0.1, 0.03)
}

test "repeats in a small graph don't release the size of a large one beside it" {
  graph = side_by_side(graphs.with_hubs(500, 1), graphs.path(10_000))
  starts = [0, 1, 2, 3] + List.filled_by(4, i => 1500 + 2000 * i)
  report = graph.report(starts, 520, each(0..5))
  expect report.size == :withheld and report.repeats == 0 and report.groups == 5
}

test "two small islands whose walkers never meet don't outweigh the mainland" {
  islands = side_by_side(graphs.with_hubs(500, 2), graphs.with_hubs(500, 3))
  graph = side_by_side(graphs.with_hubs(19_000, 1), islands)
  starts = List.filled_by(6, i => 3000 * i + 100) + [19_100, 19_600]
  expect share_of_first(graph.report(starts, 6000, each(0..3)), 19_000).is_near(0.95, 0.03)
}

test "a large graph with one walker counts for more than the nodes that it has seen" {
  graph = side_by_side(graphs.with_hubs(200, 1), graphs.with_hubs(19_800, 2))
  starts = List.filled_by(7, i => 25 * i) + [10_000]
  expect share_of_first(graph.report(starts, 800, each(0..3)), 200).is_near(0.01, 0.03)
}

test "many starts without links count for little, even while the others' trails are short" {
  graph = side_by_side(graphs.Graph.new(100), graphs.with_hubs(50_000, 1))
  starts = List.filled_by(100, i => i) + List.filled_by(200, i => 300 + 245 * i)
  report = graph.report(starts, 900, each(0..3))
  expect report.size == :withheld and share_of_first(report, 100) < 0.01
}

test "a small graph doesn't give the size of a large one before it stands alone" {
  graph = side_by_side(graphs.with_hubs(500, 1), graphs.with_hubs(50_000, 2))
  starts = [100, 200, 300, 400, 10_000, 20_000, 30_000, 40_000]
  expect graph.report(starts, 600, each(0..3)).size == :withheld
}

// A catalog, followed by `islands` smaller ones. None is linked to another.
data Archipelago { mainland: Int, islands: Int, island_size: Int }

// How many of the nodes before this one are in other catalogs.
fn Archipelago.offset(self, node: Int) -> Int {
  if node < @mainland { 0 } else { node - (node - @mainland) % @island_size }
}

data Verdict { holds: Bool, is_joined: Bool }

// Surveys from random starts, and judges the range for the islands' share of what's reachable.
fn Archipelago.survey(self, start_count: Size, budget: Int, seed: Int) -> Verdict {
  starts = draw(start_count, @mainland + @islands * @island_size, seed)
  var survey = Survey<Int>.new(starts, budget), rng = random.new(seed)
  while survey.next(n => rng.below(n)) is some(node) {
    offset = @offset(node)
    links = related(node - offset, if offset == 0 { @mainland } else { @island_size })
    survey.answer(node, links.map(link => offset + link), if offset == 0 { [] } else { ["island"] })
  }

  reached = Set.of(starts.map(start => @offset(start)))
  on_islands = @island_size * reached.count(offset => offset > 0)
  truth = F64(on_islands) / F64(on_islands + if reached.has(0) { @mainland } else { 0 })
  report = survey.report()
  range = ranges_in(report).of_trait("island")
  Verdict { holds: holds(range, truth), is_joined: not report.cautions.has(:not_joined) }
}

test "among many small islands, the range holds or the starts aren't called joined" {
  set_time_limit(300s)
  world = Archipelago { mainland: 50_021, islands: 120, island_size: 101 }
  verdicts = List.filled_by(100, seed => world.survey(40, 8000, seed))
  expect verdicts.count(verdict => verdict.holds or not verdict.is_joined) >= 95
}

test "whatever the separate parts, ranges hold as promised once the starts are called joined" {
  set_time_limit(300s)
  verdicts = List.filled_by(300, seed => {
    var rng = random.stream(seed, 0)
    mainland = 3001 + 2 * rng.below(5000)
    island_size = (4 << rng.below(9)) + 1
    islands = 1 + rng.below(mainland / island_size)
    Archipelago { mainland, islands, island_size }.survey(
      4 + rng.below(40),
      500 << rng.below(5),
      seed,
    )
  })

  joined = verdicts.filter(verdict => verdict.is_joined)
  expect joined.size >= 100
  expect 100 * joined.count(verdict => verdict.holds) >= 90 * joined.size
}
