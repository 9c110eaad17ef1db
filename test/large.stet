// Runs surveys at sizes that the tests don't reach, and prints how long each took.
import graphwalk { Ending, Report }
import random
import /tests/helpers/graphs
import /tests/helpers/results { holds }
import /tests/helpers/runs { Answer }

const huge = 200_000_000
const kinds = 5000

data Wrong { what: Text }

fn run(
  name: Str,
  starts: [Int],
  budget: Int,
  ending: Ending,
  neighbors: fn(Int) -> List<Int>,
) -> Report<Int> {
  began = Clock.monotonic()
  outcome = runs.survey(starts, budget, 1, node => {
    Answer { neighbors: neighbors(node), traits: ["kind {node % kinds}"] }
  })

  if outcome.ending != ending { fail Wrong { what: "the ending of {name}" } }

  took = Clock.monotonic() - began
  Console.print("{name}: {outcome.lookups} lookups, {outcome.report.size}, {took}")
  outcome.report
}

// A graph that's never stored. Each stride links a node to the one that far ahead, half of the
// time.
fn scattered(node: Int, strides: [Int]) -> List<Int> {
  var neighbors = List<Int>()
  for stride in strides {
    behind = (node - stride).floor_mod(huge)
    if has_stride(node, stride) { neighbors.push((node + stride) % huge) }
    if has_stride(behind, stride) { neighbors.push(behind) }
  }

  neighbors
}

fn has_stride(node: Int, stride: Int) -> Bool {
  var rng = random.stream(stride, node)
  rng.chance(0.5)
}

fn check_ranges(report: Report<Int>) {
  ranges = report.ranges else fail Wrong { what: "no ranges" }
  held = List
    .filled_by(kinds, kind => ranges.of_trait("kind {kind}"))
    .count(range => holds(range, 1.0 / F64(kinds)))
  if held < kinds * 9 / 10 { fail Wrong { what: "the traits' ranges" } }

  mean = ranges.mean_links()
  if not (15.9 < mean.low < mean.high < 16.1) { fail Wrong { what: "the mean's range" } }
  if ranges.size is some(size) and not (size.high is some(high) and size.low < F64(huge) < high) {
    fail Wrong { what: "the size's range" }
  }
}

fn main() {
  var rng = random.new(2)
  strides = List.filled_by(16, _ => 1 + rng.below(huge - 1))
  for start_count in [8, 300, 20_000] {
    starts = List.filled_by(start_count, _ => rng.below(huge))
    report =
      run("{start_count} starts", starts, 500_000, :budget_spent, node => scattered(node, strides))
    if start_count == 20_000 {
      // This budget can't join so many starts.
      if report.size != :withheld or report.repeats != 0 { fail Wrong { what: "a size too soon" } }
    } else if not (report.size is :estimated(size) and (size / F64(huge)).is_near(1.0, 0.2)) {
      fail Wrong { what: "the size" }
    }

    if not (report.shares is some(shares) and shares.mean_links().is_near(16.0, 0.1)) {
      fail Wrong { what: "the mean link count" }
    }

    check_ranges(report)
  }

  leaves = 100_000
  spokes = graphs.star(leaves)
  star = run("star", [0], Int.max_value(), :explored, node => spokes.links[node])
  if star.size != :exact(leaves + 1) { fail Wrong { what: "the star's size" } }

  // Node 0 is an index on a ring of 100 nodes, and none of the nodes below 0 exists.
  missing = 100_000
  ring = run("index", [0, 50], Int.max_value(), :explored, node => {
    if node < 0 { return [] }
    List.filled_by(if node == 0 { missing } else { 0 }, i => -1 - i)
      + [(node + 1) % 100, (node + 99) % 100]
  })

  if ring.size != :exact(100) or ring.one_way_links.size != missing {
    fail Wrong { what: "the ring with an index" }
  }

  // Walkers on an endless line mostly retrace their steps, so this runs to the step limit.
  line = run("line", [0, huge], 50_000, :step_limit, node => [node - 1, node + 1])
  if line.groups != 2 { fail Wrong { what: "the line's groups" } }
}
