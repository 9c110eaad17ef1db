// Tallies the visits of several teams of walkers, and the repeat encounters between the teams.
import ./batches { Batches }
import ./chart { Chart }
import ./shares { Weighted }
import ./statistics { effective_count, normal_critical_value, t_critical_value }

// Where hubs are damped, that goes for each node with more links than this.
const most_undamped_links = 20.0

// A walker that only passes through a node visits it and two of its neighbors.
const visits_in_passing = 3.0

pub type Sample {
  // Whether well-linked nodes have less say in the node count. They normally have the most, which
  // is only safe if they get their full part of the visits, and a trap doesn't.
  damps_hubs: Bool,

  // How many times each place was visited.
  pub readonly visits: Map<Int, Int> = Map(),

  // The visits of each team that made any.
  teams: List<List<Int>> = [],

  // The places that more than one team visited. A team's returns to its own trails don't count,
  // since a walker often doubles back, however large the graph is.
  repeated: Set<Int> = Set(),

  // The sum, over all visits, of the inverse of the node's link count.
  inverse_sum: F64 = 0.0,
}

// How many nodes the walkers range over, and the factor by which that may be off, either way.
pub data Count { nodes: F64 = 0.0, factor: F64 = 1.0 }

pub fn Sample.new(damps_hubs: Bool = false) -> Sample { Sample { damps_hubs } }

// Adds all of one team's visits.
pub fn Sample.add<Node: Key + Copy + Owned>(edit self, chart: Chart<Node>, take places: List<Int>) {
  claim every place: Int {
    @visits.has(place) == ((old @visits).has(place) or places.has(place))
  }

  var inverse_sum = 0.0
  for place in places {
    inverse_sum += 1.0 / F64(chart.link_count(place))
    if @visits.has(place) { @repeated.add(place) }
  }

  for place in places { @visits.increment(place) }
  if not places.is_empty() { @teams.push(places) }
  @inverse_sum += inverse_sum
}

pub fn Sample.visit_count(self) -> Int { @visits.values().sum() }

// This counts nodes and not matches, since two walkers at one hub can match any number of times.
pub fn Sample.repeats(self) -> Int { @repeated.size }

// The part of the weight that this sample would have, if it were pooled with another.
pub fn Sample.part_beside(self, other: Sample) -> F64 {
  if @visits.is_empty() { 0.0 } else { @inverse_sum / (@inverse_sum + other.inverse_sum) }
}

// A place's row is its position in `visits`.
pub fn Sample.batches(self) -> Batches { Batches.new(@teams, @visits) }

// Counts the nodes after Katzir, Liberty and Somekh (2011). Take two visits in different batches,
// to nodes with a and b links. Among n nodes, their ratio a / b averages n times their chance of
// being a match, which is to say at the same node. Both count by the say of the first visit.
pub fn Sample.count<Node: Key + Copy + Owned>(self, chart: Chart<Node>) -> Count {
  if @visits.is_empty() { return Count { factor: @luck(0).exp() } }

  batched = @batches()
  var matches = List.filled(batched.count, 0.0), all_say = 0.0
  var link_sums = copy matches, inverse_sums = copy matches
  for row in 0..@visits.size {
    links = F64(chart.link_count(@visits.key_at(row)))
    says = @says(chart, batched, row)
    say_here = says.sum()
    all_say += say_here
    for batch, visits in batched.visits_in(row) {
      matches[batch] += says[batch] * F64(@visits.value_at(row) - visits)
        + F64(visits) * (say_here - says[batch])
      link_sums[batch] += says[batch] * links
      inverse_sums[batch] += F64(visits) / links
    }
  }

  ratios = List.filled_by(batched.count, batch => {
    link_sums[batch] * (inverse_sums.sum() - inverse_sums[batch])
      + inverse_sums[batch] * (link_sums.sum() - link_sums[batch])
  })

  // Without a match it supposes one, which gives only a scale that the true size probably exceeds.
  // A match adds the say of both of its visits to both of its batches.
  one_match = 4.0 * all_say / F64(@visit_count())
  Count {
    nodes: ratios.sum() / max(matches.sum(), one_match),
    factor: max(disagreement(matches, ratios, inverse_sums), @luck(batched.count)).exp(),
  }
}

// How much each batch's visits to a node matter to the count, all together.
//
// Where walkers linger, as in a dense family, two of them seldom meet, but then match about as
// often as the square of their visits there. Dividing by that makes it count as one encounter, and
// keeps the families where nobody met from swelling the ratios. A say doesn't skew the count, so
// long as it depends on no other batch's visits.
fn Sample.says<Node: Key + Copy + Owned>(
  self,
  chart: Chart<Node>,
  batched: Batches,
  row: Int,
) -> List<F64> {
  neighbors = chart.listings.value_at(@visits.key_at(row)).neighbors
  var nearby = copy batched.visits_in(row)
  for neighbor in neighbors {
    place = chart.listings.position(neighbor) else continue
    other = @visits.position(place) else continue
    for batch, visits in batched.visits_in(other) { nearby[batch] += visits }
  }

  damping = if @damps_hubs { min(most_undamped_links / F64(neighbors.size), 1.0) } else { 1.0 }
  List.filled_by(batched.count, batch => {
    lingering = max(F64(nearby[batch]) / visits_in_passing, 1.0)
    F64(batched.visits_in(row)[batch]) * (damping / lingering).powi(2)
  })
}

// How far the count's log may be off. The count is the ratios over the matches, so it's as unsure
// as the batches' parts in the one differ from their parts in the other.
fn disagreement(matches: [F64], ratios: [F64], weights: [F64]) -> F64 {
  // Each match is in two batches, so this comes to about twice the variance of the count's log.
  // It isn't halved, since matches come in clumps, and a survey that has missed the large ones
  // looks steadier than it is.
  var squares = 0.0
  if matches.sum() > 0.0 {
    for batch, ratio in ratios {
      squares += (2.0 * (matches[batch] / matches.sum() - ratio / ratios.sum())).powi(2)
    }
  }

  count = max(effective_count(weights), 3.0)
  t_critical_value(count) * (squares * (count - 1.0) / (count - 2.0)).sqrt()
}

// However well the batches agree, the number of repeats is partly luck. Two batches have all their
// matches in common, so they can't disagree, and get a wide margin for that.
fn Sample.luck(self, batch_count: Size) -> F64 {
  (if batch_count < 3 { t_critical_value(2.0) } else { normal_critical_value })
    / F64(max(@repeats(), 1)).sqrt()
}

// Divides `total` among the visited nodes. A node draws visits in proportion to its link count, so
// each visit is weighted by the inverse of that.
pub fn Sample.weighted_nodes<Node: Key + Copy + Owned>(
  self,
  chart: Chart<Node>,
  total: F64,
) -> List<Weighted> {
  claim every node in result { @visits.has(node.place) }

  scale = total / @inverse_sum
  @visits.map((place, visits) => Weighted {
    place,
    weight: scale * F64(visits) / F64(chart.link_count(place)),
  })
}
