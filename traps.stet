// Notices the nodes where walkers keep finding one-way links, such as an index page, and rations
// what's spent on them. Each try of a one-way link is called a miss.

// A node is stuck once its misses in a row, times its link count, come to this. The more links it
// has, the more it could waste, so that takes 50 misses with 50 links, but only one with 2,500.
const patience = 2500

// A node isn't stuck unless it also has more misses than this for each time that it's been left.
// Until then it wastes little, and holding it would only take away the visits that it's weighed by.
// With 1, a node whose links are nearly half dead would often be held by bad luck. With 2, misses
// at a page that every product lists could take a quarter of the steps.
const misses_per_exit = 1.75

// Each miss at a stuck node holds all such nodes for this many more steps. Lookups are what the
// other walkers can least spare. Much longer holds would meet the step limit with links untried.
const hold_after_lookup = 40
const hold_after_free_step = 4

pub type Traps {
  // A place is a trap from when it's stuck until its exits have made up for its misses.
  pub readonly places: Set<Int> = Set(),
  pub readonly ever_stuck: Set<Int> = Set(),

  // For each place, its misses less those that its exits have made up for.
  net_misses: List<F64> = [],

  // Each place's misses since a walker last left it, times its link count.
  waste: Map<Int, Int> = Map(),

  // The step at which the stuck nodes' misses so far are paid for.
  held_until: Int = 0,
}

pub fn Traps.new() -> Traps { Traps {} }

// Records a miss at a place, and returns whether that has made it stuck for the first time.
pub fn Traps.miss(edit self, place: Int, links: Size, step: Int, took_lookup: Bool) -> Bool {
  @waste.get_or_insert(place, 0) += links
  @count(place, 1.0)
  if not @is_stuck(place) { return false }
  @places.add(place)

  // A new trap is owed nothing for the steps before it was found.
  is_new = @ever_stuck.add(place)
  if is_new { @held_until = max(@held_until, step) }
  @held_until += if took_lookup { hold_after_lookup } else { hold_after_free_step }
  is_new
}

// Records that a walker has found a way out of a place.
pub fn Traps.leave(edit self, place: Int) {
  @waste.swap_remove(place)
  @count(place, -misses_per_exit)
  if @net_misses[place] <= 0.0 { @places.swap_remove(place) }
}

fn Traps.count(edit self, place: Int, misses: F64) {
  @net_misses.grow_to(place + 1, 0.0)
  @net_misses[place] += misses
}

// Whether the place has to give way to the walkers that are elsewhere.
pub fn Traps.is_held(self, place: Int, step: Int) -> Bool {
  step < @held_until and @is_stuck(place)
}

fn Traps.is_stuck(self, place: Int) -> Bool {
  (@waste.get(place) else 0) >= patience and @net_misses.get(place) is some(net) and net > 0.0
}
