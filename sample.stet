// Tallies the visits of several teams of walkers, and the repeat encounters between the teams.
import ./batches { Batches }
import ./chart { Chart }
import ./shares { Weighted }

pub type Sample {
  // Whether well-linked nodes have less say in its count of nodes. counting.stet says why.
  pub readonly damps_hubs: Bool,

  // How many times each place was visited.
  pub readonly visits: Map<Int, Int> = Map(),

  // The visits of each team that made any.
  teams: List<List<Int>> = [],

  // The places that more than one team visited. A team's returns to its own trails don't count,
  // since a walker often doubles back, however large the graph is.
  repeated: Set<Int> = Set(),

  // The sum, over all visits, of the inverse of the node's link count.
  inverse_sum: F64 = 0.0,
}

pub fn Sample.new(damps_hubs: Bool = false) -> Sample { Sample { damps_hubs } }

// Adds all of one team's visits.
pub fn Sample.add<Node: Key + Copy + Owned>(edit self, chart: Chart<Node>, take places: List<Int>) {
  claim every place: Int {
    @visits.has(place) == ((old @visits).has(place) or places.has(place))
  }

  var inverse_sum = 0.0
  for place in places {
    inverse_sum += 1.0 / F64(chart.link_count(place))
    if @visits.has(place) { @repeated.add(place) }
  }

  for place in places { @visits.increment(place) }
  if not places.is_empty() { @teams.push(places) }
  @inverse_sum += inverse_sum
}

pub fn Sample.visit_count(self) -> Int { @visits.values().sum() }

// This counts nodes and not matches, since two walkers at one hub can match any number of times.
pub fn Sample.repeats(self) -> Int { @repeated.size }

// The part of the weight that this sample would have, if it were pooled with another.
pub fn Sample.part_beside(self, other: Sample) -> F64 {
  if @visits.is_empty() { 0.0 } else { @inverse_sum / (@inverse_sum + other.inverse_sum) }
}

// A place's row is its position in `visits`.
pub fn Sample.batches(self) -> Batches { Batches.new(@teams, @visits) }

// Divides `total` among the visited nodes. A node draws visits in proportion to its link count, so
// each visit is weighted by the inverse of that.
pub fn Sample.weighted_nodes<Node: Key + Copy + Owned>(
  self,
  chart: Chart<Node>,
  total: F64,
) -> List<Weighted> {
  claim every node in result { @visits.has(node.place) }

  scale = total / @inverse_sum
  @visits.map((place, visits) => Weighted {
    place,
    weight: scale * F64(visits) / F64(chart.link_count(place)),
  })
}
