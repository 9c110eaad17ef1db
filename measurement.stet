// What the walkers have found out about a region that isn't explored.
import ./batches { Batches }
import ./chart { Chart }
import ./counting { Count }
import ./sample { Sample }
import ./shares { Weighted }
import ./walk { Walk }

pub data Measurement {
  sample: Sample,
  batched: Batches,

  // What the sample says of the region's size.
  count: Count,

  // Those of the region's places that are traps.
  traps: Set<Int>,
}

// `places` are the nodes that are known to be in the region.
pub fn of<Node: Key + Copy + Owned>(
  chart: Chart<Node>,
  walk: Walk,
  take sample: Sample,
  places: [Int],
) -> Measurement {
  claim identical(result.sample, old sample)
  claim every place in result.traps { places.has(place) }

  batched = sample.batches()
  count = counting.of(chart, sample, batched)
  traps = Set.of(places.filter(place => walk.traps.is_trap(place)))
  Measurement { sample, batched, count, traps }
}

// Divides `total` among the visited nodes, which come first and in the sample's order, and the
// traps. A trap is kept short of visits, but it's known to be there, so it counts as one at least.
pub fn Measurement.weighted_nodes<Node: Key + Copy + Owned>(
  self,
  chart: Chart<Node>,
  total: F64,
) -> List<Weighted> {
  claim every node in result { @counts(node.place) }

  unvisited = @traps.keys().filter(place => not @sample.visits.has(place))
  var nodes = @sample.weighted_nodes(chart, total - F64(unvisited.size))
  for edit node in nodes {
    if @traps.has(node.place) { node.weight = max(node.weight, 1.0) }
  }

  nodes + unvisited.map(place => Weighted { place, weight: 1.0 })
}

// Whether a place has any part in this measurement.
pub spec fn Measurement.counts(self, place: Int) -> Bool {
  @traps.has(place) or @sample.visits.has(place)
}
