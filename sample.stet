// Tallies the visits of several teams of walkers, and the repeat encounters between the teams.
import ./chart { Chart }
import ./shares { Weighted }

pub type Sample {
  // How many times each place was visited.
  pub readonly visits: Map<Int, Int> = Map(),

  // The places that more than one team visited. A team's returns to its own trails don't count,
  // since a walker often doubles back, however large the graph is.
  repeated: Set<Int> = Set(),

  // How many pairs of visits, by different teams, were to the same place.
  matches: Int = 0,

  // The sums, over all visits, of the node's link count and of its inverse.
  link_sum: F64 = 0.0,
  inverse_sum: F64 = 0.0,

  // The sum of a / b + b / a over all pairs of visits by different teams, where a and b are the
  // two nodes' link counts.
  ratio_sum: F64 = 0.0,
}

pub fn Sample.new() -> Sample { Sample {} }

// Adds all of one team's visits.
pub fn Sample.add<Node: Key + Copy + Owned>(edit self, chart: Chart<Node>, places: [Int]) {
  claim every place: Int {
    @visits.has(place) == ((old @visits).has(place) or places.has(place))
  }

  var link_sum = 0.0, inverse_sum = 0.0
  for place in places {
    links = F64(chart.link_count(place))
    link_sum += links
    inverse_sum += 1.0 / links
    if @visits.get(place) is some(by_others) {
      @matches += by_others
      @repeated.add(place)
    }
  }

  for place in places { @visits.increment(place) }
  @ratio_sum += link_sum * @inverse_sum + inverse_sum * @link_sum
  @link_sum += link_sum
  @inverse_sum += inverse_sum
}

pub fn Sample.visit_count(self) -> Int { @visits.values().sum() }

// This counts nodes and not matches, since two walkers at one hub can match any number of times.
pub fn Sample.repeats(self) -> Int { @repeated.size }

// How many nodes the walkers range over, after Katzir, Liberty and Somekh (2011). Among n nodes, a
// pair's a / b averages n times its chance of being a match. Without any match it supposes one,
// which gives only a scale that the true size probably exceeds.
pub fn Sample.node_count(self) -> F64 { @ratio_sum / (2.0 * F64(max(@matches, 1))) }

// Divides `total` among the visited nodes. A node draws visits in proportion to its link count, so
// each visit is weighted by the inverse of that.
pub fn Sample.weighted_nodes<Node: Key + Copy + Owned>(
  self,
  chart: Chart<Node>,
  total: F64,
) -> List<Weighted> {
  claim every node in result { @visits.has(node.place) }

  scale = total / @inverse_sum
  @visits.map((place, visits) => Weighted {
    place,
    weight: scale * F64(visits) / F64(chart.link_count(place)),
  })
}
