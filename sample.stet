// Tallies the visits of several teams of walkers, and the repeat encounters between the teams.
import ./batches { Batches, effective_count, normal_reach, reach }
import ./chart { Chart }
import ./shares { Weighted }

// Where hubs are damped, that goes for each node with more links than this.
const most_undamped_links = 20.0

pub type Sample {
  // Whether well-linked nodes have less say in the node count. They normally have the most, which
  // is only safe if they get their full part of the visits, and a trap doesn't.
  damps_hubs: Bool,

  // How many times each place was visited.
  pub readonly visits: Map<Int, Int> = Map(),

  // The visits of each team that made any.
  teams: List<List<Int>> = [],

  // The places that more than one team visited. A team's returns to its own trails don't count,
  // since a walker often doubles back, however large the graph is.
  repeated: Set<Int> = Set(),

  // How many pairs of visits, by different teams, were to the same place. Each counts by its say.
  matches: F64 = 0.0,

  // The sums, over all visits, of the node's link count times its say, and of that count's inverse.
  link_sum: F64 = 0.0,
  inverse_sum: F64 = 0.0,

  // The sum of a / b + b / a over all pairs of visits by different teams, where a and b are the
  // two nodes' link counts. Each fraction counts by the say of the node on top.
  ratio_sum: F64 = 0.0,
}

pub fn Sample.new(damps_hubs: Bool = false) -> Sample { Sample { damps_hubs } }

// How much a visit to a node with this many links matters to the node count. It scales the matches
// and the ratios alike, so it doesn't skew the count.
fn Sample.say(self, links: F64) -> F64 {
  if @damps_hubs and links > most_undamped_links {
    (most_undamped_links / links).powi(2)
  } else {
    1.0
  }
}

// Adds all of one team's visits.
pub fn Sample.add<Node: Key + Copy + Owned>(edit self, chart: Chart<Node>, take places: List<Int>) {
  claim every place: Int {
    @visits.has(place) == ((old @visits).has(place) or places.has(place))
  }

  var link_sum = 0.0, inverse_sum = 0.0
  for place in places {
    links = F64(chart.link_count(place))
    say = @say(links)
    link_sum += say * links
    inverse_sum += 1.0 / links
    if @visits.get(place) is some(by_others) {
      @matches += say * F64(by_others)
      @repeated.add(place)
    }
  }

  for place in places { @visits.increment(place) }
  if not places.is_empty() { @teams.push(places) }
  @ratio_sum += link_sum * @inverse_sum + inverse_sum * @link_sum
  @link_sum += link_sum
  @inverse_sum += inverse_sum
}

pub fn Sample.visit_count(self) -> Int { @visits.values().sum() }

// This counts nodes and not matches, since two walkers at one hub can match any number of times.
pub fn Sample.repeats(self) -> Int { @repeated.size }

// How many nodes the walkers range over, after Katzir, Liberty and Somekh (2011). Among n nodes, a
// pair's a / b averages n times its chance of being a match. Without any match it supposes one, at
// an average node, which gives only a scale that the true size probably exceeds.
pub fn Sample.node_count(self) -> F64 {
  if @visits.is_empty() { return 0.0 }
  mean_links = F64(@visit_count()) / @inverse_sum
  @ratio_sum / (2.0 * max(@matches, @say(mean_links)))
}

// The part of the weight that this sample would have, if it were pooled with another.
pub fn Sample.part_beside(self, other: Sample) -> F64 {
  if @visits.is_empty() { 0.0 } else { @inverse_sum / (@inverse_sum + other.inverse_sum) }
}

// Its nodes are numbered in the order of `visits`.
pub fn Sample.batches(self) -> Batches { Batches.new(@teams, @visits) }

// The factor by which the node count may be off, either way. The count is the ratios over the
// matches, so it's as unsure as the batches' parts in the one differ from their parts in the other.
pub fn Sample.count_factor<Node: Key + Copy + Owned>(
  self,
  chart: Chart<Node>,
  batched: Batches,
) -> F64 {
  var matches = List.filled(batched.count, 0.0)
  var link_sums = copy matches, inverse_sums = copy matches
  for node in 0..@visits.size {
    links = F64(chart.link_count(@visits.key_at(node)))
    say = @say(links)
    for batch, visits in batched.visits_to(node) {
      matches[batch] += say * F64(visits) * F64(@visits.value_at(node) - visits)
      link_sums[batch] += say * F64(visits) * links
      inverse_sums[batch] += F64(visits) / links
    }
  }

  ratios = List.filled_by(batched.count, batch => {
    link_sums[batch] * (@inverse_sum - inverse_sums[batch])
      + inverse_sums[batch] * (@link_sum - link_sums[batch])
  })

  // Each match is in two batches, so this comes to about twice the variance of the count's log.
  // It isn't halved, since matches come in clumps, and a survey that has missed the large ones
  // looks steadier than it is. Halving it made the range hold in only about 92 surveys of 100.
  var squares = 0.0
  if matches.sum() > 0.0 {
    for batch, ratio in ratios {
      squares += (2.0 * (matches[batch] / matches.sum() - ratio / ratios.sum())).powi(2)
    }
  }

  count = max(effective_count(inverse_sums), 3.0)
  variance = squares * (count - 1.0) / (count - 2.0)

  // However well the batches agree, the number of repeats is partly luck. Two batches have all
  // their matches in common, so they can't disagree, and get a wide margin for that.
  luck =
    (if batched.count < 3 { reach(2.0) } else { normal_reach }) / F64(max(@repeats(), 1)).sqrt()
  max(reach(count) * variance.sqrt(), luck).exp()
}

// Divides `total` among the visited nodes. A node draws visits in proportion to its link count, so
// each visit is weighted by the inverse of that.
pub fn Sample.weighted_nodes<Node: Key + Copy + Owned>(
  self,
  chart: Chart<Node>,
  total: F64,
) -> List<Weighted> {
  claim every node in result { @visits.has(node.place) }

  scale = total / @inverse_sum
  @visits.map((place, visits) => Weighted {
    place,
    weight: scale * F64(visits) / F64(chart.link_count(place)),
  })
}
