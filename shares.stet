// Turns weighted nodes into the share of each trait and of each link count.
import ./chart { Chart }

// A looked-up node, and how many of the graph's nodes it stands for.
pub data Weighted { place: Int, weight: F64 }

pub data LinkCountShare { links: Int, share: F64 }

// Each share is a fraction of the reachable nodes, from 0 to 1.
pub data Shares {
  // A node may have any number of traits, so these needn't add up to 1.
  traits: Map<Text, F64>,

  // The link counts that were met, from the lowest to the highest. Their shares add up to 1.
  link_counts: List<LinkCountShare>,
}

pub fn of<Node: Key + Copy + Owned>(chart: Chart<Node>, nodes: [Weighted]) -> Shares {
  require not nodes.is_empty()
  claim every name, _ in result.traits { any_has_trait(chart, nodes, name) }

  claim every row in result.link_counts {
    any node in nodes {
      chart.has_place(node.place) and chart.link_count(node.place) == row.links
    }
  }

  var total = 0.0, traits = Map<Text, F64>(), link_counts = Map<Int, F64>()
  for node in nodes {
    invariant every name, _ in traits { any_has_trait(chart, nodes, name) }

    total += node.weight
    link_counts.get_or_insert(chart.link_count(node.place), 0.0) += node.weight
    for name in chart.listings.value_at(node.place).traits {
      traits.get_or_insert(name, 0.0) += node.weight
    }
  }

  Shares {
    traits: Map.of_pairs(traits.map((name, weight) => (name, weight / total))),
    link_counts: link_counts
      .map((links, weight) => LinkCountShare { links, share: weight / total })
      .sorted_by(row => row.links),
  }
}

// A trait that was never met has a share of 0.
pub fn Shares.of_trait(self, name: Str) -> F64 { @traits.get(name) else 0.0 }

pub fn Shares.mean_links(self) -> F64 { @link_counts.sum(row => F64(row.links) * row.share) }

// The share of nodes whose link count is from `low` to `high`, including both.
pub fn Shares.with_links(self, low: Int, high: Int = Int.max_value()) -> F64 {
  share = @link_counts.sum(row => if low <= row.links <= high { row.share } else { 0.0 })
  min(share, 1.0)  // Rounding can take the sum just past 1.
}

spec fn any_has_trait<Node: Key + Copy + Owned>(
  chart: Chart<Node>,
  nodes: [Weighted],
  name: Text,
) -> Bool {
  any node in nodes { chart.has_trait(node.place, name) }
}
