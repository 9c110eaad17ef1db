// Gives a 95% range for each estimate.
import ./chart { Chart }
import ./regions { GraphSize, Region }

// It has no high end if an unfinished region has too few starts to rule out a much larger graph.
pub data SizeRange { low: F64, high: F64? }

// Each range contains its estimate, and is just that value once the graph is explored.
pub data Ranges {
  // This is none if the size is withheld.
  size: SizeRange?,
}

// What's in doubt about an unfinished region.
data Doubt {
  // Its node count, and the ends of that count's range.
  nodes: F64,
  fewest: F64,
  most: F64?,
}

pub fn of<Node: Key + Copy + Owned>(
  chart: Chart<Node>,
  regions: [Region],
  size: GraphSize,
  nodes_known: Int,
) -> Ranges {
  doubts = regions.filter_map(region => doubt_about(chart, region))
  Ranges { size: size_range(size, nodes_known, doubts) }
}

// There's no doubt about a region that was looked up in full.
fn doubt_about<Node: Key + Copy + Owned>(chart: Chart<Node>, region: Region) -> Doubt? {
  sample = try region.sample
  nodes = region.node_count()
  factor = sample.count_factor(chart, sample.batches())
  Doubt {
    nodes,
    fewest: max(nodes / factor, F64(region.places.size)),
    most: if region.has_few_starts() { none } else { nodes * factor },
  }
}

// Regions are measured independently, so their errors add up as squares.
fn size_range(size: GraphSize, nodes_known: Int, doubts: [Doubt]) -> SizeRange? {
  match size {
    :withheld => none
    :exact(count) => SizeRange { low: F64(count), high: F64(count) }
    :estimated(count) => {
      below = doubts.sum(doubt => (doubt.nodes - doubt.fewest).powi(2)).sqrt()
      low = max(count - below, F64(nodes_known))

      var squares = 0.0
      for doubt in doubts {
        most = doubt.most else return SizeRange { low, high: none }
        squares += (most - doubt.nodes).powi(2)
      }

      SizeRange { low, high: count + squares.sqrt() }
    }
  }
}
