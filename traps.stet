// Notices the nodes where walkers keep finding one-way links, such as an index page, and rations
// what's spent on them. Each try of a one-way link is called a miss.

// A node is stuck once its misses in a row, times its link count, come to this. The more links it
// has, the more it could waste, so that takes 50 misses with 50 links, but only one with 2,500.
const patience = 2500

// Each miss at a stuck node holds all such nodes for this many more steps. Lookups are what the
// other walkers can least spare. Much longer holds would meet the step limit with links untried.
const hold_after_lookup = 40
const hold_after_free_step = 4

pub type Traps {
  // A trap is a place that has ever been stuck.
  pub readonly places: Set<Int> = Set(),

  // Each place's misses since a walker last left it, times its link count.
  waste: Map<Int, Int> = Map(),

  // The step at which the stuck nodes' misses so far are paid for.
  held_until: Int = 0,
}

pub fn Traps.new() -> Traps { Traps {} }

// Records a miss at a place, and returns whether that has just made it a trap.
pub fn Traps.miss(edit self, place: Int, links: Size, step: Int, took_lookup: Bool) -> Bool {
  @waste.get_or_insert(place, 0) += links
  if not @is_stuck(place) { return false }

  // A new trap is owed nothing for the steps before it was found.
  is_new = @places.add(place)
  if is_new { @held_until = max(@held_until, step) }
  @held_until += if took_lookup { hold_after_lookup } else { hold_after_free_step }
  is_new
}

// Records that a walker has found a way out of a place.
pub fn Traps.leave(edit self, place: Int) { @waste.swap_remove(place) }

// Whether the place has to give way to the walkers that are elsewhere.
pub fn Traps.is_held(self, place: Int, step: Int) -> Bool {
  step < @held_until and @is_stuck(place)
}

fn Traps.is_stuck(self, place: Int) -> Bool { (@waste.get(place) else 0) >= patience }
