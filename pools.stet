// Says how far to go by the sample of a pooled region, whose pieces may or may not be parts of one
// whole.
import ./chart { Chart, Piece }
import ./counting
import ./measurement { Measurement }
import ./sample { Sample }
import ./trails
import ./walk { Walk }

pub data Pool {
  // Whether it's just one piece, so that all of its starts are known to be joined.
  is_joined: Bool,

  // How many of the sample's repeats count toward a size.
  repeats: Int,

  // What it's weighed by, while too few of its walkers have met to go by the sample's count.
  rough_count: F64?,
}

// `measured` is from the walkers of all of these pieces together.
pub fn of<Node: Key + Copy + Owned>(
  chart: Chart<Node>,
  walk: Walk,
  pieces: [Piece],
  measured: Measurement,
  min_repeats: Int,
) -> Pool {
  claim result.is_joined == (pieces.size == 1)
  claim result.is_joined or result.repeats == 0

  starts = pieces.flat_map(piece => piece.starts)
  telling = telling_repeats(measured.sample, walk, starts)

  // Starts that meet again and again may share a small part of the graph, which says nothing of the
  // rest. So until they're all joined, there are no repeats to give a size.
  is_joined = pieces.size == 1
  repeats = if is_joined { telling } else { 0 }

  // The shares can't wait for that. Once enough starts have met, the sample is their best guide.
  has_met_widely = min(telling, starts.size - pieces.size) >= min_repeats
  if repeats >= min_repeats or has_met_widely {
    return Pool { is_joined, repeats, rough_count: none }
  }

  Pool { is_joined, repeats, rough_count: rough_count(chart, walk, pieces, measured) }
}

// A crowd that shares its starts has its first repeats before it has got away from them.
fn telling_repeats(sample: Sample, walk: Walk, starts: [Int]) -> Int {
  walkers = walk.walkers_of(starts).size
  if walkers > starts.size and sample.repeats() < walkers { 0 } else { sample.repeats() }
}

// Walkers that don't meet may be far apart in a large graph, or each shut in a small one. Those
// that are shut in come back over their own ground, and count for only what that suggests. The
// others get their part of the whole sample's count.
fn rough_count<Node: Key + Copy + Owned>(
  chart: Chart<Node>,
  walk: Walk,
  pieces: [Piece],
  measured: Measurement,
) -> F64 {
  per_visit = measured.count.nodes / F64(max(measured.sample.visit_count(), 1))
  pieces.sum(piece => {
    own = trails.sample_by_quarters(chart, walk, piece.starts)
    nodes = counting.of(chart, own, own.batches()).nodes
    if own.repeats() > 0 { return nodes }
    max(nodes, per_visit * F64(own.visit_count()))
  })
}
