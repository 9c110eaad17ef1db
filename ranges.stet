// Gives a 95% range for each estimate.
import ./chart { Chart }
import ./regions { GraphSize, Region, enough_starts }
import ./shares { Shares }
import ./statistics { share_range }
import ./tally { Reading, Tally }
import ./trails
import ./walk { Walk }

// A sample with hardly any repeats allows almost any size. Where the starts suggest a smaller one,
// it may only raise the region's node count by this factor.
const most_factor_against_starts = 10.0

pub data Range { low: F64, high: F64 }

// It has no high end if an unfinished region has too few starts to rule out a much larger graph.
pub data SizeRange { low: F64, high: F64? }

// Each range contains its estimate, and is just that value once the graph is explored.
pub data Ranges {
  // This is none if the size is withheld.
  size: SizeRange?,

  // The rest is what the methods work from. It's all plain data, so that a report can be saved.
  estimates: Shares,
  weight: F64,
  doubts: List<Doubt>,
}

// What's in doubt about an unfinished region.
pub data Doubt {
  // Its node count, and the ends of that count's range.
  nodes: F64,
  fewest: F64,
  most: F64?,
  tally: Tally,

  // The steps that were dropped from short trails. Its weight is the part that they'd have had.
  warm_up: Tally,
}

pub fn of<Node: Key + Copy + Owned>(
  chart: Chart<Node>,
  walk: Walk,
  regions: [Region],
  estimates: Shares,
  size: GraphSize,
  nodes_known: Int,
) -> Ranges {
  claim identical(result.estimates, estimates)
  claim result.doubts.is_empty() == regions.all(region => region.is_explored())
  claim (result.size is none) == (size is :withheld)
  claim if result.size is some(range) {
    (range.high is none)
      == (size is :estimated(_) and regions.any(region => region.has_few_starts()))
  }

  claim if result.size is some(range) {
    if size is :exact(count) { range.low == F64(count) } else { not (range.low < F64(nodes_known)) }
  }

  all_nodes = regions.sum(region => region.node_count())
  all_starts = regions.sum(region => region.start_count)
  var weight = 0.0, doubts = List<Doubt>()
  for at, region in regions {
    invariant doubts.is_empty() == regions[..at].all(done => done.is_explored())

    weighted = region.weighted_nodes(chart)
    weight += weighted.sum(node => node.weight)

    // There's no doubt about a region that was looked up in full.
    measured = region.measured() else continue
    sample = measured.sample
    nodes = region.node_count()
    factor = measured.count.factor
    starts = region.places.filter(place => place < walk.start_count)
    dropped = trails.sample_of_warm_ups(chart, walk, starts)
    doubts.push(Doubt {
      nodes,
      fewest: max(nodes / factor, F64(region.places.size)),
      most: if region.may_be_far_larger() {
        by_sample = nodes * min(factor, most_factor_against_starts)
        most_by_starts(region, all_nodes, all_starts).map(most => max(most, by_sample))
      } else {
        nodes * factor
      },
      tally: tally.of(chart, weighted[..sample.visits.size], measured.batched),
      warm_up: tally.of(
        chart,
        dropped.weighted_nodes(chart, dropped.part_beside(sample)),
        dropped.batches(),
      ),
    })
  }

  has_top = not regions.any(region => region.has_few_starts())
  Ranges { size: size_range(size, nodes_known, doubts, has_top), estimates, weight, doubts }
}

// Starts that are drawn at random fall in a region by its size, so one that has few of them can't
// be far larger than the rest. Without this, one stray start would leave every share in doubt. It's
// kept to regions that seem the lesser part, since the starts may not have been drawn at random.
fn most_by_starts(region: Region, all_nodes: F64, all_starts: Int) -> F64? {
  others = all_nodes - region.node_count()
  if all_starts < enough_starts or region.node_count() >= others { return none }

  (_, share) = share_range(F64(region.start_count) / F64(all_starts), F64(all_starts))
  others * share / (1.0 - share)
}

// A trait that was never met has a range too, from 0.
pub fn Ranges.of_trait(self, name: Str) -> Range {
  claim if 0.0 <= @estimates.of_trait(name) <= 1.0 {
    @suits(result, @estimates.of_trait(name), 1.0)
  }

  @around(@estimates.of_trait(name), 1.0, tally => tally.of_trait(name))
}

// The range for the share of nodes whose link count is from `low` to `high`, including both.
pub fn Ranges.with_links(self, low: Int, high: Int = Int.max_value()) -> Range {
  claim if low <= high and 0.0 <= @estimates.with_links(low, high) {
    @suits(result, @estimates.with_links(low, high), 1.0)
  }

  if low > high { return Range { low: 0.0, high: 0.0 } }
  estimate = @estimates.with_links(low, high)

  // Every node is in such a span, though rounding may have left the estimate just short of 1.
  if low <= 0 and high == Int.max_value() and not @doubts.is_empty() {
    return Range { low: estimate, high: 1.0 }
  }

  @around(estimate, 1.0, tally => tally.with_links(low, high))
}

pub fn Ranges.mean_links(self) -> Range {
  claim if 0.0 <= @estimates.mean_links() <= 1e50 {
    @suits(result, @estimates.mean_links(), F64.infinity())
  }

  estimate = @estimates.mean_links()
  @around(estimate, F64.infinity(), tally => tally.mean_links(guess: estimate))
}

// The range of a result for the whole graph, given how to read it from each unfinished region.
fn Ranges.around(self, estimate: F64, top: F64, reading_of: fn(Tally) -> Reading) -> Range {
  claim if 0.0 <= estimate <= min(top, 1e50) { @suits(result, estimate, top) }

  // Regions are measured independently, so their errors add up as squares.
  var below = 0.0, above = 0.0
  for at, doubt in @doubts {
    invariant if at == 0 { below == 0.0 and above == 0.0 }

    reading = doubt.reading(reading_of)
    below += doubt.shift(@weight, estimate - reading.value, estimate - reading.low).powi(2)
    above += doubt.shift(@weight, reading.value - estimate, reading.high - estimate).powi(2)
  }

  Range { low: max(estimate - below.sqrt(), 0.0), high: min(estimate + above.sqrt(), top) }
}

// The region's own result. Its range reaches as much further as the dropped steps would move it.
fn Doubt.reading(self, reading_of: fn(Tally) -> Reading) -> Reading {
  Reading { value, low, high } = reading_of(@tally)
  drift = @warm_up.weights.sum() * (reading_of(@warm_up).value - value)
  Reading { value, low: low + min(drift, 0.0), high: high + max(drift, 0.0) }
}

// How far a region could move an estimate in one direction. Its own result is `lead` past the
// estimate, and may truly be `most_lead` past it. Its weight is as unsure as its node count.
fn Doubt.shift(self, total_weight: F64, lead: F64, most_lead: F64) -> F64 {
  // A region that may be of any size could outweigh all the others.
  var shift = if @most is none { max(most_lead, 0.0) } else { 0.0 }

  weight = @tally.weights.sum()
  others = max(total_weight - weight, 0.0)  // Rounding can take it just below 0.
  for nodes in [@fewest, @most else @nodes] {
    true_weight = weight + (nodes - @nodes)
    shift = max(shift, (true_weight * most_lead - weight * lead) / (others + true_weight))
  }

  shift
}

fn size_range(size: GraphSize, nodes_known: Int, doubts: [Doubt], has_top: Bool) -> SizeRange? {
  match size {
    :withheld => none
    :exact(count) => SizeRange { low: F64(count), high: F64(count) }
    :estimated(count) => {
      below = doubts.sum(doubt => (doubt.nodes - doubt.fewest).powi(2)).sqrt()
      low = max(count - below, F64(nodes_known))
      if not has_top { return SizeRange { low, high: none } }

      above = doubts.sum(doubt => {
        most = doubt.most else panic("a region with enough starts and repeats has a top")
        (most - doubt.nodes).powi(2)
      })

      SizeRange { low, high: count + above.sqrt() }
    }
  }
}

// Whether neither end of a range is on the wrong side of its estimate, or outside 0 to `top`, and
// both are the estimate if nothing is in doubt. An end that's NaN is on no side.
spec fn Ranges.suits(self, range: Range, estimate: F64, top: F64) -> Bool {
  not (range.low < 0.0 or estimate < range.low or range.high < estimate or top < range.high)
    and if @doubts.is_empty() { range.low == estimate and range.high == estimate }
}
