// Divides the reachable part into regions that are each measured by themselves, and adds up their
// sizes.
import ./chart { Chart, Piece }
import ./measurement { Measurement }
import ./pools { Pool }
import ./shares { Shares, Weighted }
import ./trails
import ./walk { Walk }

// `places` are the nodes that are known to be in it.
pub data Region { places: List<Int>, start_count: Int, kind: Kind }

pub type Kind =
  // One piece that was looked up in full, and so needs no sample.
  | explored
  // One unfinished piece that's evidently cut off from the rest.
  | alone(Measurement)
  // All the other pieces. In a large graph, walkers that haven't met are likely just far apart.
  | pooled(Measurement, Pool)

// How many nodes are reachable. It's `exact` if they were all looked up.
pub type GraphSize = exact(Int) | estimated(F64) | withheld

// If a piece's walkers have met this often, any other walker that could reach them would almost
// surely have met them too.
const repeats_per_walker_to_stand_alone = 30

// With fewer starts than this, a region's walkers may all have kept to one corner of it.
pub const enough_starts = 4

// Puts each piece in a region. If there's a pooled one, it comes last.
pub fn of<Node: Key + Copy + Owned>(
  chart: Chart<Node>,
  walk: Walk,
  pieces: [Piece],
  min_repeats: Int,
) -> List<Region> {
  require pieces.all(piece => piece.starts.size > 0)

  spec are_reachable = walk.is_within_reach(chart) and every piece in pieces {
    every place in piece.places { chart.reaches(walk.start_count, place) }
  }

  claim if are_reachable {
    every region in result { region.is_within_reach(chart, walk.start_count) }
  }

  // Only a region that's a single piece is counted in full, is joined or has any repeats.
  claim every region in result {
    if region.is_explored() or region.is_joined() or region.repeats() > 0 {
      any piece in pieces { region.places == piece.places }
    }
  }

  claim result.all(region => region.is_explored()) == pieces.all(piece => piece.is_complete)
  claim result.sum(region => region.places.size) == pieces.sum(piece => piece.places.size)

  var regions = List<Region>(), others = List<Piece>()
  for at, piece in pieces {
    invariant (others.is_empty() and regions.all(region => region.is_explored()))
      == pieces[..at].all(done => done.is_complete)
    invariant regions.sum(region => region.places.size) + others.sum(other => other.places.size)
      == pieces[..at].sum(done => done.places.size)
    invariant if are_reachable {
      every other in others {
        every place in other.places { chart.reaches(walk.start_count, place) }
      }
    }

    if kind_by_itself(chart, walk, piece) is some(kind) {
      regions.push(Region { places: piece.places, start_count: piece.starts.size, kind })
    } else {
      others.push(piece)
    }
  }

  if not others.is_empty() { regions.push(pooled(chart, walk, others, min_repeats)) }
  regions
}

// The kind of region that a piece makes by itself, or none if it has to be pooled.
fn kind_by_itself<Node: Key + Copy + Owned>(chart: Chart<Node>, walk: Walk, piece: Piece) -> Kind? {
  claim (result is some(:explored)) == piece.is_complete and result is not some(:pooled(_, _))
  claim if walk.is_within_reach(chart) and result is some(:alone(measured)) {
    every place: Int {
      if measured.counts(place) {
        piece.places.has(place) or chart.reaches(walk.start_count, place)
      }
    }
  }

  if piece.is_complete { return :explored }

  sample = trails.sample_from(chart, walk, piece.starts)
  walkers = walk.walkers_of(piece.starts).size
  if sample.repeats() < repeats_per_walker_to_stand_alone * walkers { return none }
  :alone(measurement.of(chart, walk, sample, piece.places))
}

// Makes one region of the unfinished pieces that don't stand alone.
fn pooled<Node: Key + Copy + Owned>(
  chart: Chart<Node>,
  walk: Walk,
  pieces: [Piece],
  min_repeats: Int,
) -> Region {
  claim not result.is_explored() and result.places.size == pieces.sum(piece => piece.places.size)
  claim result.repeats() == 0 or (pieces.size == 1 and result.places == pieces[0].places)
  claim if result.is_joined() { pieces.size == 1 and result.places == pieces[0].places }
  claim if walk.is_within_reach(chart) and every piece in pieces {
    every place in piece.places { chart.reaches(walk.start_count, place) }
  } {
    result.is_within_reach(chart, walk.start_count)
  }

  places = pieces.flat_map(piece => piece.places)

  // Its places all come from the pieces, and its traps are among those.
  prove every place in places {
    any piece in pieces { piece.places.has(place) }
  }

  starts = pieces.flat_map(piece => piece.starts)
  measured = measurement.of(chart, walk, trails.sample_from(chart, walk, starts), places)
  pool = pools.of(chart, walk, pieces, measured, min_repeats)
  Region { places, start_count: starts.size, kind: :pooled(measured, pool) }
}

pub fn Region.is_explored(self) -> Bool { @kind is :explored }

// It's none just if the region is explored.
pub fn Region.measured(self) -> read Measurement? {
  match @kind {
    :explored => none
    :alone(measured) | :pooled(measured, _) => measured
  }
}

// Whether its starts are all known to be joined.
pub fn Region.is_joined(self) -> Bool {
  match @kind {
    :explored | :alone(_) => true
    :pooled(_, pool) => pool.is_joined
  }
}

// The repeat encounters that count toward its size.
fn Region.repeats(self) -> Int {
  match @kind {
    :explored => 0
    :alone(measured) => measured.sample.repeats()
    :pooled(_, pool) => pool.repeats
  }
}

// A region can't be smaller than the part of it that was seen.
pub fn Region.node_count(self) -> F64 {
  seen = F64(@places.size)
  match @kind {
    :explored => seen
    :alone(measured) => max(seen, measured.count.nodes)
    :pooled(measured, pool) => max(seen, pool.rough_count else measured.count.nodes)
  }
}

// A region that was looked up in full has had enough starts, however few.
pub fn Region.has_few_starts(self) -> Bool { not @is_explored() and @start_count < enough_starts }

// Whether its sample gives no hint of how large it could be.
pub fn Region.may_be_far_larger(self) -> Bool {
  is_rough = @kind is :pooled(_, pool) and pool.rough_count is not none
  @has_few_starts() or not @is_joined() or is_rough
}

// The repeat encounters in the unfinished region that has fewest, or none if all are explored.
pub fn fewest_repeats(regions: [Region]) -> Int? {
  regions.filter_map(region => if region.is_explored() { none } else { region.repeats() }).min()
}

pub fn total_size(regions: [Region], min_repeats: Int) -> GraphSize {
  // However many repeats one region has, they don't make up for another's.
  claim every region in regions {
    if not region.is_explored() and region.repeats() < min_repeats { result is :withheld }
  }

  claim (result is :exact(_)) == regions.all(region => region.is_explored())
  claim if result is :exact(count) { count == regions.sum(region => region.places.size) }

  repeats = fewest_repeats(regions) else return :exact(regions.sum(region => region.places.size))
  if repeats < min_repeats { return :withheld }
  :estimated(regions.sum(region => region.node_count()))
}

pub fn shares_of<Node: Key + Copy + Owned>(chart: Chart<Node>, regions: [Region]) -> Shares {
  claim every name, _ in result.traits {
    any place in 0..chart.listings.size {
      chart.has_trait(place, name) and any region in regions { region.counts(place) }
    }
  }

  claim every row in result.link_counts {
    any place in 0..chart.listings.size {
      chart.link_count(place) == row.links and any region in regions { region.counts(place) }
    }
  }

  shares.of(chart, regions.flat_map(region => region.weighted_nodes(chart)))
}

// The weights add up to the region's node count, so that a region counts by its size and not by
// how many walkers happened to start in it. Where no walker has moved, the known nodes stand for
// just themselves. The visited nodes come first, in the sample's order.
pub fn Region.weighted_nodes<Node: Key + Copy + Owned>(self, chart: Chart<Node>) -> List<Weighted> {
  claim every node in result { @counts(node.place) }

  if @measured() is some(measured) and not measured.sample.visits.is_empty() {
    return measured.weighted_nodes(chart, @node_count())
  }

  @places.map(place => Weighted { place, weight: 1.0 })
}

// Whether a place has any part in this region's size, repeats or shares.
pub spec fn Region.counts(self, place: Int) -> Bool {
  @places.has(place) or (@measured() is some(measured) and measured.counts(place))
}

pub spec fn Region.is_within_reach<Node: Key + Copy + Owned>(
  self,
  chart: Chart<Node>,
  start_count: Int,
) -> Bool {
  every place: Int {
    if @counts(place) { chart.reaches(start_count, place) }
  }
}
