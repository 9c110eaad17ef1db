test "the more links a node has, the fewer misses in a row make it stuck" {
  (links, misses) = each((10, 250), (50, 50), (2499, 2), (2500, 1))
  var traps = Traps.new()
  for miss in 1..=misses + 1 { expect traps.miss(7, links, miss, false) == (miss == misses) }
  expect traps.trap_places.keys() == [7]
}

test "misses aren't in a row if a walker has left in between" {
  var traps = Traps.new()
  expect not traps.miss(7, 2000, 0, true)
  traps.leave(7)
  expect not traps.miss(7, 2000, 2, true) and not traps.is_held(7, 3)
}

test "stuck nodes, and no others, are held for 40 steps after a lookup and 4 after a free step" {
  var traps = Traps.new()
  _ = traps.miss(7, 2500, 1000, took_lookup: true)
  _ = traps.miss(8, 2500, 1001, took_lookup: false)
  place = each(7, 8)
  expect traps.is_held(place, 1043) and not traps.is_held(place, 1044)
  expect not traps.is_held(9, 1002)
}

test "a node isn't stuck while it has been left four times for every seven misses" {
  var traps = Traps.new()
  for _ in 0..4 { traps.leave(7) }
  for miss in 1..=8 { expect traps.miss(7, 2500, miss, true) == (miss == 8) }
}

test "a node is a trap until its exits make up for its misses, and again once it's stuck again" {
  var traps = Traps.new()
  for step in 0..3 { _ = traps.miss(7, 2500, step, true) }
  traps.leave(7)
  expect traps.is_trap(7)

  traps.leave(7)
  expect not traps.is_trap(7) and traps.ever_stuck.has(7)

  _ = traps.miss(7, 2500, 5, true)
  expect traps.is_trap(7)
}

type Event = miss_with_lookup | free_miss | exit

test "each of the four states implies the next" (events: List<(Bool, Event)>) {
  var traps = Traps.new()
  for step, (is_second, event) in events {
    match event {
      :exit => traps.leave(Int(is_second))
      :miss_with_lookup | :free_miss =>
        _ = traps.miss(Int(is_second), 1250, step, took_lookup: event == :miss_with_lookup)
    }

    for place in 0..2 {
      if traps.is_held(place, step) { expect traps.is_stuck(place) }
      if traps.is_stuck(place) { expect traps.is_trap(place) }
      if traps.is_trap(place) { expect traps.ever_stuck.has(place) }
    }
  }
}
