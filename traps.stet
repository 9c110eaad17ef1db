// Notices the nodes where walkers keep finding one-way links, such as an index page, and rations
// what's spent on them. Each try of a one-way link is a miss, and each step off a node is an exit.
//
// A node can be in any of four states. Each of them implies the ones below it.
// - It's *held* while it's stuck and the stuck nodes' misses haven't been paid for in steps.
//   Walkers keep off it, and those on it rest.
// - It's *stuck* from a long run of misses until its next exit. Each miss then lengthens the hold.
// - It's a *trap* from being stuck until its exits have made up for all of its misses. It has been
//   kept short of visits, so the estimates treat it specially. It can become a trap again.
// - It's *ever stuck* for good. That's what the caution `:stuck` reports.

// A node is stuck once its misses in a row, times its link count, come to this. The more links it
// has, the more it could waste, so that takes 50 misses with 50 links, but only one with 2,500.
const patience = 2500

// A node isn't stuck unless it also has more misses than this for each time that it's been left.
// Until then it wastes little, and holding it would only take away the visits that it's weighed by.
// With 1, a node whose links are nearly half dead would often be held by bad luck. With 2, misses
// at a page that every product lists could take a quarter of the steps.
const misses_per_exit = 1.75

// Each miss at a stuck node holds all such nodes for this many more steps. Lookups are what the
// other walkers can least spare. Much longer holds would meet the step limit with links untried.
const hold_after_lookup = 40
const hold_after_free_step = 4

pub type Traps {
  trap_places: Set<Int> = Set(),
  pub readonly ever_stuck: Set<Int> = Set(),

  // For each place, its misses less those that its exits have made up for.
  balances: List<F64> = [],

  // Each place's misses since a walker last left it, times its link count.
  waste: Map<Int, Int> = Map(),

  // The step at which the stuck nodes' misses so far are paid for.
  held_until: Int = 0,
}

pub fn Traps.new() -> Traps { Traps {} }

// Records a miss at a place, and returns whether that has made it stuck for the first time.
pub fn Traps.miss(edit self, place: Int, links: Size, step: Int, took_lookup: Bool) -> Bool {
  @waste.get_or_insert(place, 0) += links
  @add_to_balance(place, 1.0)
  if not @is_stuck(place) { return false }
  @trap_places.add(place)

  // A node that's stuck for the first time is owed nothing for the steps before that.
  is_first_time = @ever_stuck.add(place)
  if is_first_time { @held_until = max(@held_until, step) }
  @held_until += if took_lookup { hold_after_lookup } else { hold_after_free_step }
  is_first_time
}

// Records an exit from a place.
pub fn Traps.leave(edit self, place: Int) {
  @waste.swap_remove(place)
  @add_to_balance(place, -misses_per_exit)
  if @balances[place] <= 0.0 { @trap_places.swap_remove(place) }
}

fn Traps.add_to_balance(edit self, place: Int, misses: F64) {
  @balances.grow_to(place + 1, 0.0)
  @balances[place] += misses
}

pub fn Traps.is_held(self, place: Int, step: Int) -> Bool {
  step < @held_until and @is_stuck(place)
}

fn Traps.is_stuck(self, place: Int) -> Bool {
  (@waste.get(place) else 0) >= patience and @balances.get(place) is some(balance) and balance > 0.0
}

pub fn Traps.is_trap(self, place: Int) -> Bool { @trap_places.has(place) }

pub fn Traps.has_any_trap(self) -> Bool { not @trap_places.is_empty() }
