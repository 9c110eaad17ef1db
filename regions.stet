// Divides the reachable part into regions that are each measured by themselves, and adds up their
// sizes.
import ./chart { Chart, Piece }
import ./sample { Count, Sample }
import ./shares { Shares, Weighted }
import ./trails
import ./walk { Walk }

pub data Region {
  // The nodes that are known to be in it.
  places: List<Int>,

  // How many starts it has, and whether they're all known to be joined.
  start_count: Int = 1,
  is_joined: Bool = true,

  // A region that was looked up in full needs no sample.
  sample: Sample?,

  // What the sample says of its size.
  count: Count = Count {},

  // How many of the sample's repeats speak for the whole region.
  repeats: Int = 0,

  // What it's weighed by, if too few of its walkers have met to go by the sample.
  rough_count: F64? = none,

  // Those of its places where walkers have been stuck, and seldom found a way out.
  traps: Set<Int> = Set(),
}

// How many nodes are reachable. It's `exact` if they were all looked up.
pub type GraphSize = exact(Int) | estimated(F64) | withheld

// If a piece's walkers have met this often, any other walker that could reach them would almost
// surely have met them too.
const repeats_per_walker_to_stand_alone = 30

// With fewer starts than this, a region's walkers may all have kept to one corner of it.
pub const enough_starts = 4

// A piece is a region if it's complete, or if it's evidently cut off from the rest. The others make
// one region together, since in a large graph, walkers that haven't met are likely just far apart.
pub fn of<Node: Key + Copy + Owned>(
  chart: Chart<Node>,
  walk: Walk,
  pieces: [Piece],
  min_repeats: Int,
) -> List<Region> {
  require pieces.all(piece => piece.starts.size > 0)

  spec are_reachable = walk.is_within_reach(chart) and every piece in pieces {
    every place in piece.places { chart.reaches(walk.start_count, place) }
  }

  claim if are_reachable {
    every region in result { region.is_within_reach(chart, walk.start_count) }
  }

  // Only a region that's a single piece is counted in full, is joined or has any repeats.
  claim every region in result {
    if region.sample is none or region.is_joined or region.repeats > 0 {
      any piece in pieces { region.places == piece.places }
    }
  }

  claim result.all(region => region.sample is none) == pieces.all(piece => piece.is_complete)
  claim result.sum(region => region.places.size) == pieces.sum(piece => piece.places.size)

  var regions = List<Region>(), others = List<Piece>()
  for at, piece in pieces {
    invariant (others.is_empty() and regions.all(region => region.sample is none))
      == pieces[..at].all(done => done.is_complete)
    invariant regions.sum(region => region.places.size) + others.sum(other => other.places.size)
      == pieces[..at].sum(done => done.places.size)
    invariant if are_reachable {
      every other in others {
        every place in other.places { chart.reaches(walk.start_count, place) }
      }
    }

    start_count = piece.starts.size
    if piece.is_complete {
      regions.push(Region { places: piece.places, start_count, sample: none })
      continue
    }

    sample = trails.sample_from(chart, walk, piece.starts)
    if sample.repeats() >= repeats_per_walker_to_stand_alone * walk.walkers_of(piece.starts).size {
      traps = traps_among(walk, piece.places)
      repeats = sample.repeats()
      count = sample.count(chart)
      regions.push(Region { places: piece.places, start_count, sample, count, repeats, traps })
    } else {
      others.push(piece)
    }
  }

  if not others.is_empty() { regions.push(pooled(chart, walk, others, min_repeats)) }
  regions
}

// Makes one region of the unfinished pieces that don't stand alone.
fn pooled<Node: Key + Copy + Owned>(
  chart: Chart<Node>,
  walk: Walk,
  pieces: [Piece],
  min_repeats: Int,
) -> Region {
  claim result.sample is not none and result.places.size == pieces.sum(piece => piece.places.size)
  claim result.repeats == 0 or (pieces.size == 1 and result.places == pieces[0].places)
  claim if result.is_joined { pieces.size == 1 and result.places == pieces[0].places }
  claim if walk.is_within_reach(chart) and every piece in pieces {
    every place in piece.places { chart.reaches(walk.start_count, place) }
  } {
    result.is_within_reach(chart, walk.start_count)
  }

  places = pieces.flat_map(piece => piece.places)

  // Its places all come from the pieces, and its traps are among those.
  prove every place in places {
    any piece in pieces { piece.places.has(place) }
  }

  starts = pieces.flat_map(piece => piece.starts)
  sample = trails.sample_from(chart, walk, starts)
  count = sample.count(chart)
  traps = traps_among(walk, places)
  telling = telling_repeats(sample, walk, starts)

  // Starts that meet again and again may share a small part of the graph, which says nothing of the
  // rest. So until they're all joined, there are no repeats to give a size.
  is_joined = pieces.size == 1
  repeats = if is_joined { telling } else { 0 }

  // The shares can't wait for that. Once enough starts have met, the sample is their best guide.
  has_met_widely = min(telling, starts.size - pieces.size) >= min_repeats
  if repeats >= min_repeats or has_met_widely {
    return Region { places, start_count: starts.size, is_joined, sample, count, repeats, traps }
  }

  // Walkers that don't meet may be far apart in a large graph, or each shut in a small one. Those
  // that are shut in come back over their own ground, and count for only what that suggests. The
  // others get their part of the whole sample's count.
  per_visit = count.nodes / F64(max(sample.visit_count(), 1))
  rough_count = pieces.sum(piece => {
    own = trails.sample_by_quarters(chart, walk, piece.starts)
    nodes = own.count(chart).nodes
    if own.repeats() > 0 { return nodes }
    max(nodes, per_visit * F64(own.visit_count()))
  })

  Region { places, start_count: starts.size, is_joined, sample, count, repeats, rough_count, traps }
}

fn traps_among(walk: Walk, places: [Int]) -> Set<Int> {
  claim every place in result { places.has(place) }

  Set.of(places.filter(place => walk.traps.places.has(place)))
}

// A crowd that shares its starts has its first repeats before it has got away from them.
fn telling_repeats(sample: Sample, walk: Walk, starts: [Int]) -> Int {
  walkers = walk.walkers_of(starts).size
  if walkers > starts.size and sample.repeats() < walkers { 0 } else { sample.repeats() }
}

// A region can't be smaller than the part of it that was seen.
pub fn Region.node_count(self) -> F64 { max(F64(@places.size), @rough_count else @count.nodes) }

// A region that was looked up in full has had enough starts, however few.
pub fn Region.has_few_starts(self) -> Bool { @sample is not none and @start_count < enough_starts }

// Whether its sample gives no hint of how large it could be.
pub fn Region.may_be_far_larger(self) -> Bool {
  @has_few_starts() or not @is_joined or @rough_count is not none
}

// The repeat encounters in the sampled region that has fewest, or none if no region is sampled.
pub fn fewest_repeats(regions: [Region]) -> Int? {
  regions.filter_map(region => region.sample.map(_ => region.repeats)).min()
}

pub fn total_size(regions: [Region], min_repeats: Int) -> GraphSize {
  // However many repeats one region has, they don't make up for another's.
  claim every region in regions {
    if region.sample is not none and region.repeats < min_repeats { result is :withheld }
  }

  claim (result is :exact(_)) == regions.all(region => region.sample is none)
  claim if result is :exact(count) { count == regions.sum(region => region.places.size) }

  repeats = fewest_repeats(regions) else return :exact(regions.sum(region => region.places.size))
  if repeats < min_repeats { return :withheld }
  :estimated(regions.sum(region => region.node_count()))
}

pub fn shares_of<Node: Key + Copy + Owned>(chart: Chart<Node>, regions: [Region]) -> Shares {
  claim every name, _ in result.traits {
    any place in 0..chart.listings.size {
      chart.has_trait(place, name) and any region in regions { region.counts(place) }
    }
  }

  claim every row in result.link_counts {
    any place in 0..chart.listings.size {
      chart.link_count(place) == row.links and any region in regions { region.counts(place) }
    }
  }

  shares.of(chart, regions.flat_map(region => region.weighted_nodes(chart)))
}

// The weights add up to the region's node count, so that a region counts by its size and not by
// how many walkers happened to start in it. Where no walker has moved, the known nodes stand for
// just themselves. The visited nodes come first, in the sample's order.
pub fn Region.weighted_nodes<Node: Key + Copy + Owned>(self, chart: Chart<Node>) -> List<Weighted> {
  claim every node in result { @counts(node.place) }

  if @sample is some(sample) and not sample.visits.is_empty() {
    // A trap is kept short of visits, but it's known to be there, so it counts as one at least.
    unsampled = @traps.keys().filter(place => not sample.visits.has(place))
    var nodes = sample.weighted_nodes(chart, @node_count() - F64(unsampled.size))
    for edit node in nodes {
      if @traps.has(node.place) { node.weight = max(node.weight, 1.0) }
    }

    return nodes + unsampled.map(place => Weighted { place, weight: 1.0 })
  }

  @places.map(place => Weighted { place, weight: 1.0 })
}

// Whether a place has any part in this region's size, repeats or shares.
pub spec fn Region.counts(self, place: Int) -> Bool {
  @places.has(place) or @traps.has(place) or (@sample is some(sample) and sample.visits.has(place))
}

pub spec fn Region.is_within_reach<Node: Key + Copy + Owned>(
  self,
  chart: Chart<Node>,
  start_count: Int,
) -> Bool {
  every place: Int {
    if @counts(place) { chart.reaches(start_count, place) }
  }
}
