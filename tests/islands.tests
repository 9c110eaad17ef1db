// Surveys a mainland and some much smaller islands, with the starts shared among them in any way.
import graphwalk { Report, Survey }
import random
import ./helpers/graphs { Graph, side_by_side }

const mainland = 10_000

type StartCount = Int where 1 <= it <= 7
type IslandSize = Int where 100 <= it <= 300

data Island { size: IslandSize, is_path: Bool, starts: StartCount }

type Islands = List<Island> where 1 <= it.size <= 3

data World { graph: Graph, starts: List<Int> }

fn spread(count: Size, first: Int, size: Int) -> List<Int> {
  List.filled_by(count, i => first + size * (2 * i + 1) / (2 * count))
}

fn World.new(mainland_starts: StartCount, islands: [Island]) -> World {
  var graph = graphs.with_hubs(mainland, 1), starts = spread(mainland_starts, 0, mainland)
  for island in islands {
    starts.extend(spread(island.starts, graph.links.size, island.size))
    land = if island.is_path { graphs.path(island.size) } else { graphs.with_hubs(island.size, 2) }
    graph = side_by_side(graph, land)
  }

  World { graph, starts }
}

data Stage { report: Report<Int>, are_islands_explored: Bool }

// Reports each time that the lookups have doubled.
fn World.stages(self, seed: Int) -> List<Stage> {
  var survey = Survey<Int>.new(@starts, 3200), rng = random.new(seed)
  var stages = List<Stage>(), unseen = @graph.links.size - mainland
  while survey.next(n => rng.below(n)) is some(node) {
    survey.answer(node, @graph.links[node], [if node < mainland { "mainland" } else { "island" }])
    if node >= mainland { unseen -= 1 }
    if survey.lookups() == 200 << stages.size {
      stages.push(Stage { report: survey.report(), are_islands_explored: unseen == 0 })
    }
  }

  stages
}

test "the mainland counts for at least its walkers, and for its size once the rest is explored" (
  mainland_starts: StartCount,
  islands: Islands,
  seed: Int,
) {
  world = World.new(mainland_starts, islands)
  by_size = F64(mainland) / F64(world.graph.links.size)
  by_walkers = F64(mainland_starts) / F64(world.starts.size)
  for stage in world.stages(seed) {
    share = stage.report.shares?.of_trait("mainland") else panic("there are no shares")
    expect share > by_walkers / 2.0
    if stage.are_islands_explored { expect share.is_near(by_size, 0.15) }
  }
}

test "a size that's released takes in the mainland, and isn't many times too large" (
  mainland_starts: StartCount,
  islands: Islands,
  seed: Int,
) {
  world = World.new(mainland_starts, islands)
  for stage in world.stages(seed) {
    if stage.report.size is :estimated(nodes) {
      expect 0.33 < nodes / F64(world.graph.links.size) < 3.0
    }
  }
}
