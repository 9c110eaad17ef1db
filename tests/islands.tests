// Surveys a mainland and some much smaller islands, with the starts shared among them in any way.
import graphwalk { Report }
import ./helpers/graphs { Graph, side_by_side }
import ./helpers/runs { Answer, Run }

const mainland = 10_000

type StartCount = Int where 1 <= it <= 7
type IslandSize = Int where 100 <= it <= 300

data Island { size: IslandSize, is_path: Bool, starts: StartCount }

type Islands = List<Island> where 1 <= it.size <= 3

data World { graph: Graph, starts: List<Int> }

fn spread(count: Size, first: Int, size: Int) -> List<Int> {
  List.filled_by(count, i => first + size * (2 * i + 1) / (2 * count))
}

fn World.new(mainland_starts: StartCount, islands: [Island]) -> World {
  var graph = graphs.with_hubs(mainland, 1), starts = spread(mainland_starts, 0, mainland)
  for island in islands {
    starts.extend(spread(island.starts, graph.links.size, island.size))
    land = if island.is_path { graphs.path(island.size) } else { graphs.with_hubs(island.size, 2) }
    graph = side_by_side(graph, land)
  }

  World { graph, starts }
}

fn World.look_up(self, node: Int) -> Answer<Int> {
  Answer {
    neighbors: @graph.links[node],
    traits: [if node < mainland { "mainland" } else { "island" }],
  }
}

data Stage { report: Report<Int>, are_islands_explored: Bool }

// Reports each time that the lookups have doubled.
fn World.stages(self, seed: Int) -> List<Stage> {
  var run = Run<Int>.new(@starts, 3200, seed), stages = List<Stage>()
  while run.advance_to(200 << stages.size, node => @look_up(node)) {
    unseen = @graph.links.size - mainland - run.asked.count(node => node >= mainland)
    stages.push(Stage { report: run.survey.report(), are_islands_explored: unseen == 0 })
  }

  stages
}

test "the mainland counts for at least its walkers, and for its size once the rest is explored" (
  mainland_starts: StartCount,
  islands: Islands,
  seed: Int,
) {
  world = World.new(mainland_starts, islands)
  by_size = F64(mainland) / F64(world.graph.links.size)
  by_walkers = F64(mainland_starts) / F64(world.starts.size)
  for stage in world.stages(seed) {
    share = stage.report.shares?.of_trait("mainland") else panic("there are no shares")
    expect share > by_walkers / 2.0
    if stage.are_islands_explored { expect share.is_near(by_size, 0.15) }
  }
}

test "a size that's released takes in the mainland, and isn't many times too large" (
  mainland_starts: StartCount,
  islands: Islands,
  seed: Int,
) {
  world = World.new(mainland_starts, islands)
  for stage in world.stages(seed) {
    if stage.report.size is :estimated(nodes) {
      expect 0.33 < nodes / F64(world.graph.links.size) < 3.0
    }
  }
}
