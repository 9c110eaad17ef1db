// Counts the nodes that a sample ranges over, after Katzir, Liberty and Somekh (2011). Take two
// visits in different batches, to nodes with a and b links. Among n nodes, their ratio a / b
// averages n times their chance of being a match, which is to say at the same node. So n is about
// the sum of the ratios over the number of matches.
//
// In both of those, a pair counts by the *say* of its first visit. A say doesn't skew the count, so
// long as it depends on no other batch's visits.
import ./batches { Batches }
import ./chart { Chart }
import ./sample { Sample }
import ./statistics { effective_count, normal_critical_value, t_critical_value }

// Where hubs are damped, that goes for each node with more links than this.
const most_undamped_links = 20.0

// A walker that only passes through a node visits it and two of its neighbors.
const visits_in_passing = 3.0

// With fewer batches than this, all the matches are in the same two, so they can't disagree.
const fewest_batches_to_compare = 3

// How many nodes the walkers range over, and the factor by which that may be off, either way.
pub data Count { nodes: F64, factor: F64 }

// Sums over one batch's visits. A match is in both of its batches' sums.
data BatchSums { matches: F64 = 0.0, links_by_say: F64 = 0.0, inverse_links: F64 = 0.0 }

// What a count is made from. `say` is that of all the visits together.
data Sums { batches: List<BatchSums>, say: F64 }

// `batched` are the sample's own batches.
pub fn of<Node: Key + Copy + Owned>(chart: Chart<Node>, sample: Sample, batched: Batches) -> Count {
  if sample.visits.is_empty() {
    return Count { nodes: 0.0, factor: luck(repeats: 0, batch_count: 0).exp() }
  }

  sums = add_up(chart, sample, batched)
  log_margin = max(sums.disagreement(), luck(sample.repeats(), batched.count))
  Count { nodes: sums.node_count(sample.visit_count()), factor: log_margin.exp() }
}

fn add_up<Node: Key + Copy + Owned>(chart: Chart<Node>, sample: Sample, batched: Batches) -> Sums {
  var sums = Sums { batches: List.filled(batched.count, BatchSums {}), say: 0.0 }
  for row in 0..sample.visits.size {
    links = F64(chart.link_count(sample.visits.key_at(row)))
    damping = if sample.damps_hubs { hub_damping(links) } else { 1.0 }
    visits = batched.visits_in(row)
    nearby = visits_nearby(chart, sample, batched, row)

    var say_here = 0.0
    for batch, count in visits { say_here += say_of(count, nearby[batch], damping) }
    sums.say += say_here

    // A batch's visits here match those of every other batch, as the first visit or the second.
    visits_here = sample.visits.value_at(row)
    for batch, count in visits {
      if count == 0 { continue }
      say = say_of(count, nearby[batch], damping)
      edit own = sums.batches[batch]
      own.matches += say * F64(visits_here - count) + F64(count) * (say_here - say)
      own.links_by_say += say * links
      own.inverse_links += F64(count) / links
    }
  }

  sums
}

// The say of one batch's visits to a place, all together. It's lowered for a hub and for
// lingering, by the square of each, since the matches at a place go by the square of its visits.
fn say_of(visits: Int, nearby: Int, damping: F64) -> F64 {
  if visits == 0 { 0.0 } else { F64(visits) * (damping / lingering(nearby)).powi(2) }
}

// Hubs draw the most visits, and so have most of the matches. That's only safe if they get their
// full part of the visits, which a trap doesn't. So this leaves a hub the matches of a lesser node.
fn hub_damping(links: F64) -> F64 { min(most_undamped_links / links, 1.0) }

// How many times longer a batch stayed around a place than it takes to pass through. Where walkers
// linger, as in a dense family, two of them seldom meet, but then match many times. Dividing by
// this makes that one encounter, and keeps the families where nobody met from swelling the ratios.
fn lingering(visits: Int) -> F64 { max(F64(visits) / visits_in_passing, 1.0) }

// Each batch's visits to a place and its neighbors.
fn visits_nearby<Node: Key + Copy + Owned>(
  chart: Chart<Node>,
  sample: Sample,
  batched: Batches,
  row: Int,
) -> List<Int> {
  var nearby = copy batched.visits_in(row)
  for neighbor in chart.listings.value_at(sample.visits.key_at(row)).neighbors {
    place = chart.listings.position(neighbor) else continue
    other_row = sample.visits.position(place) else continue
    for batch, visits in batched.visits_in(other_row) { nearby[batch] += visits }
  }

  nearby
}

fn Sums.node_count(self, visit_count: Int) -> F64 {
  // Without a match it supposes one, which gives only a scale that the true size probably exceeds.
  // A match adds the say of both of its visits to both of its batches.
  one_match = 4.0 * @say / F64(visit_count)
  @all_ratios() / max(@all_matches(), one_match)
}

fn Sums.all_matches(self) -> F64 { @batches.sum(batch => batch.matches) }

fn Sums.all_ratios(self) -> F64 { @batches.sum(batch => @ratios_of(batch)) }

// The sum of the ratios of all the pairs that have one visit in this batch, first or second.
fn Sums.ratios_of(self, own: BatchSums) -> F64 {
  others_links = @batches.sum(batch => batch.links_by_say) - own.links_by_say
  others_inverses = @batches.sum(batch => batch.inverse_links) - own.inverse_links
  own.links_by_say * others_inverses + own.inverse_links * others_links
}

// How far the count's log may be off. The count is the ratios over the matches, so it's as unsure
// as the batches' parts in the one differ from their parts in the other.
fn Sums.disagreement(self) -> F64 {
  (matches, ratios) = (@all_matches(), @all_ratios())

  // Each match is in two batches, so this comes to about twice the variance of the count's log.
  // It isn't halved, since matches come in clumps, and a survey that has missed the large ones
  // looks steadier than it is.
  squares = if matches > 0.0 {
    @batches.sum(batch => (2.0 * (batch.matches / matches - @ratios_of(batch) / ratios)).powi(2))
  } else {
    0.0
  }

  weights = @batches.map(batch => batch.inverse_links)
  count = max(effective_count(weights), F64(fewest_batches_to_compare))
  t_critical_value(count) * (squares * (count - 1.0) / (count - 2.0)).sqrt()
}

// How far the count's log may be off, however well the batches agree, since the number of repeats
// is partly luck. Batches that are too few to disagree get the wide margin of two.
fn luck(repeats: Int, batch_count: Size) -> F64 {
  is_few = batch_count < fewest_batches_to_compare
  (if is_few { t_critical_value(2.0) } else { normal_critical_value }) / F64(max(repeats, 1)).sqrt()
}
