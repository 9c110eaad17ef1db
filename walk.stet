// Steers the walkers by frontier sampling (Ribeiro and Towsley, 2010). Each step picks one link,
// with equal chances, from all the links of the nodes that the walkers stand on. In the long run,
// a node is then visited in proportion to its link count. The exception is a node that's held for
// its one-way links: its walkers seldom get a turn, and the others keep off it.
import ./chart { Chart }
import ./lottery { Lottery }
import ./traps { Traps }

pub type Walk {
  // For each walker, the place where it started and then the place where each step left it.
  pub readonly trails: List<List<Int>>,
  pub readonly steps: Int,

  // Walkers are dealt to the starts in turn.
  pub readonly start_count: Size,

  // A walker has a ticket for each link of the node that it stands on, unless it's resting or has
  // retired. One that finds its node held rests until it's next drawn.
  lottery: Lottery,
  pub readonly traps: Traps,
}
  claim @lottery.holdings.size == @trails.size
  claim 1 <= @start_count <= @trails.size and @trails.size % @start_count == 0

// A step that a walker is about to try. Its target may not have been looked up yet.
pub data Move<Node: Key + Copy + Owned> { walker: Int, target: Node }

// Each start gets the same number of walkers, which is the fewest that make `min_walkers`.
pub fn Walk.new(start_count: Size, min_walkers: Size) -> Walk {
  require start_count >= 1, min_walkers >= 1
  claim result.start_count == start_count and result.steps == 0
  claim every trail in result.trails { trail.is_empty() }

  walkers = min_walkers.round_up(start_count)
  trails = List.filled(walkers, List<Int>())
  Walk { trails, steps: 0, start_count, lottery: Lottery.new(walkers), traps: Traps.new() }
}

// The walkers that belong to these starts.
pub fn Walk.walkers_of(self, starts: [Int]) -> List<Int> {
  claim if every start in starts { 0 <= start < @start_count } {
    every walker in 0..@trails.size {
      result.has(walker) == starts.has(start_of(walker, @start_count))
    }
  }

  starts.flat_map(start => @walkers_from(start))
}

fn Walk.walkers_from(self, start: Int) -> List<Int> {
  claim if 0 <= start < @start_count {
    every walker in 0..@trails.size {
      result.has(walker) == (start_of(walker, @start_count) == start)
    }
  }

  each_start = @trails.size / @start_count
  walkers = List.filled_by(each_start, turn => turn * @start_count + start)
  prove every walker in 0..@trails.size {
    if 0 <= start < @start_count { walkers.has(walker) == (walker % @start_count == start) }
  } by {
    prove walkers[walker / @start_count] == walker - walker % @start_count + start
  }

  walkers
}

// Takes a walker out of the walk for good.
pub fn Walk.retire(edit self, walker: Int) {
  claim every other: Int {
    @can_move(other) == (other != walker and (old self).can_move(other))
  }

  @lottery.set(walker, 0)
}

// Puts a start's walkers on it, once it's been looked up. Its place is its own number.
pub fn Walk.seat<Node: Key + Copy + Owned>(edit self, chart: Chart<Node>, start: Int) {
  proved require 0 <= start < @start_count
  claim if (old self).is_within_reach(chart) and chart.reaches(@start_count, start) {
    @is_within_reach(chart)
  }

  claim @can_move(start) == (chart.link_count(start) > 0)
  claim every other in 0..@start_count {
    other == start or @can_move(other) == (old self).can_move(other)
  }

  walkers = @walkers_from(start)
  prove every other in 0..@start_count { walkers.has(other) == (other == start) }
  for count, walker in walkers {
    invariant if walkers[..count].has(start) { @can_move(start) == (chart.link_count(start) > 0) }

    @visit(chart, walker, start)
  }
}

// Puts a walker on a node.
pub fn Walk.visit<Node: Key + Copy + Owned>(
  edit self,
  chart: Chart<Node>,
  walker: Int,
  place: Int,
) {
  claim 0 <= walker < @trails.size
    and @trails == (old @trails).with_item_at(walker, (old @trails)[walker] + [place])
  claim if (old self).is_within_reach(chart) and chart.reaches(@start_count, place) {
    @is_within_reach(chart)
  }

  claim @can_move(walker) == (chart.link_count(place) > 0)
  claim every other: Int {
    other == walker or @can_move(other) == (old self).can_move(other)
  }

  @trails[walker].push(place)
  links = chart.link_count(place)
  if links > 0 and @traps.is_held(place, @steps) { @rest(walker) } else { @rouse(walker, links) }
}

// A resting walker has just one ticket, so that it seldom gets a turn.
fn Walk.rest(edit self, walker: Int) { @lottery.set(walker, 1) }

// Gives a walker a ticket for each of its node's links, which ends any rest.
fn Walk.rouse(edit self, walker: Int, links: Size) { @lottery.set(walker, links) }

fn Walk.is_resting(self, walker: Int, links: Size) -> Bool { 0 < @lottery.holdings[walker] < links }

fn Walk.is_retired(self, walker: Int) -> Bool { @lottery.holdings[walker] == 0 }

// How many moves there are to choose from.
pub fn Walk.choices(self) -> Int {
  claim result >= 0
  claim (result > 0) == any walker in 0..@trails.size { @can_move(walker) }

  @lottery.total
}

// Returns none if the choice is a resting walker's, since one ticket can't pick among its links.
pub fn Walk.move<Node: Key + Copy + Owned>(self, chart: Chart<Node>, choice: Int) -> Move<Node>? {
  require 0 <= choice < @choices()
  claim if result is some(move) { @can_try(chart, move.walker, move.target) }

  winner = @lottery.winner(choice)
  neighbors = chart.listings.value_at(@place_of(winner.holder)).neighbors
  if @is_resting(winner.holder, neighbors.size) { return none }
  Move { walker: winner.holder, target: neighbors.key_at(winner.offset) }
}

// Spends a step on ending the chosen walker's rest.
pub fn Walk.wake<Node: Key + Copy + Owned>(edit self, chart: Chart<Node>, choice: Int) {
  require 0 <= choice < @choices(), @move(chart, choice) is none
  claim @steps == old @steps + 1
  claim every other: Int {
    if (old self).can_move(other) { @can_move(other) }
  }

  walker = @lottery.winner(choice).holder
  @rouse(walker, chart.link_count(@place_of(walker)))
  @steps += 1
}

// Moves a walker to the neighbor at `target`, unless the link runs only one way or that neighbor is
// held. The walker then visits its own node again, which keeps that node's visits in proportion to
// its link count.
pub fn Walk.step<Node: Key + Copy + Owned>(
  edit self,
  chart: Chart<Node>,
  walker: Int,
  target: Int,
  took_lookup: Bool = false,
) {
  spec is_fair = (old self).is_within_reach(chart) and (old self).can_step_to(chart, walker, target)

  claim if is_fair { @is_within_reach(chart) }
  claim every other: Int {
    if is_fair and (old self).can_move(other) { @can_move(other) }
  }

  claim @steps == old @steps + 1
  claim @place_of(walker)
    == if chart.has_link(
      chart.listings.key_at(target),
      chart.listings.key_at((old self).place_of(walker)),
    ) and not (old @traps).is_held(target, old @steps) {
      target
    } else {
      (old self).place_of(walker)
    }

  here = @place_of(walker)
  proof if is_fair and chart.links_places(here, target) {
    chart.reaches_one_further(@start_count, here, target)
  }

  is_two_way = chart.lists(target, here)
  crosses = is_two_way and not @traps.is_held(target, @steps)
  if crosses { @traps.leave(here) }
  if not is_two_way { @miss(here, chart.link_count(here), took_lookup) }
  @visit(chart, walker, if crosses { target } else { here })
  @steps += 1
}

// Records a try of a one-way link. A start may have a crowd on it, which mustn't each spend a
// lookup to learn that it's stuck.
fn Walk.miss(edit self, place: Int, links: Size, took_lookup: Bool) {
  claim every other: Int { @can_move(other) == (old self).can_move(other) }

  is_first_time_stuck = @traps.miss(place, links, @steps, took_lookup)
  if not (is_first_time_stuck and place < @start_count) { return }
  for walker in @walkers_from(place) {
    if @place_of(walker) == place and not @is_retired(walker) { @rest(walker) }
  }
}

fn Walk.place_of(self, walker: Int) -> Int {
  @trails[walker].last() else panic("a walker is put on its start before it moves")
}

// Whether the walker stands on a node that lists `target`.
pub spec fn Walk.can_try<Node: Key + Copy + Owned>(
  self,
  chart: Chart<Node>,
  walker: Int,
  target: Node,
) -> Bool {
  @trails.get(walker) is some(trail)
    and trail.last() is some(here)
    and chart.has_place(here)
    and chart.has_link(chart.listings.key_at(here), target)
}

// The same, for a target that has been looked up.
pub spec fn Walk.can_step_to<Node: Key + Copy + Owned>(
  self,
  chart: Chart<Node>,
  walker: Int,
  target: Int,
) -> Bool {
  chart.has_place(target) and @can_try(chart, walker, chart.listings.key_at(target))
}

// Whether two-way links join every place that a walker has been on to a start.
pub spec fn Walk.is_within_reach<Node: Key + Copy + Owned>(self, chart: Chart<Node>) -> Bool {
  every trail in @trails {
    every place in trail { chart.reaches(@start_count, place) }
  }
}

// Whether the walker is on a node with links, and hasn't retired.
pub spec fn Walk.can_move(self, walker: Int) -> Bool {
  0 <= walker < @lottery.holdings.size and @lottery.holdings[walker] > 0
}

// The start that a walker was dealt to.
pub spec fn start_of(walker: Int, start_count: Int) -> Int {
  opaque

  require start_count >= 1
  claim if walker >= 0 { 0 <= result < start_count }
  claim if 0 <= walker < start_count { result == walker }

  walker % start_count
}
