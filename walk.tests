// A triangle of 0, 1 and 2, with 3 hanging from 2. The links from 0 and 3 to 4 run one way.
fn kite() -> Chart<Int> {
  links: List<List<Int>> = [[1, 2, 4], [0, 2], [0, 1, 3], [2, 4], []]
  var chart = Chart<Int>.new()
  for node, neighbors in links { _ = chart.add(node, neighbors, []) }
  chart
}

fn walk_from(chart: Chart<Int>, places: [Int]) -> Walk {
  var walk = Walk.new(places.size, places.size)
  for walker, place in places { walk.visit(chart, walker, place) }
  walk
}

fn Walk.sure_move(self, chart: Chart<Int>, choice: Int) -> Move<Int> {
  @move(chart, choice) else panic("the walker is resting")
}

test "every link of every walker's node is one choice" {
  chart = kite()
  walk = walk_from(chart, [1, 4, 2])
  moves = List.filled_by(walk.choices(), choice => walk.sure_move(chart, choice))
  expect moves.map(move => (move.walker, move.target)) == [(0, 0), (0, 2), (2, 0), (2, 1), (2, 3)]
}

test "a retired walker has no choices" {
  chart = kite()
  var walk = walk_from(chart, [1, 3])
  walk.retire(0)
  expect List.filled_by(walk.choices(), choice => walk.sure_move(chart, choice).walker) == [1, 1]
}

test "every start gets as many walkers as any other" {
  expect Walk.new(3, 8).walkers_of([0, 2]) == [0, 3, 6, 2, 5, 8]
  expect Walk.new(20, 8).walkers_of([19]) == [19]
}

test "a start's own walkers are seated on it, and no others" {
  var walk = Walk.new(2, 4)
  walk.seat(kite(), 1)
  expect walk.trails == [[], [1], [], [1]] and walk.choices() == 4
}

test "a walker crosses a two-way link, and stays put at a one-way link" {
  chart = kite()
  var walk = walk_from(chart, [2])
  walk.step(chart, 0, 3)
  walk.step(chart, 0, 4)
  expect walk.trails[0] == [2, 3, 3] and walk.steps == 2
}

// If each arrangement of walkers has as many ways in as ways out, then the walk's long-run share of
// it is proportional to its choices. The estimates' weights rest on that.
test "each arrangement of two walkers is entered in as many ways as it is left" {
  chart = kite()
  var ways_in = Map<(Int, Int), Int>(), ways_out = Map<(Int, Int), Int>()
  for first in 0..4 {
    for second in 0..4 {
      before = walk_from(chart, [first, second])
      ways_out[(first, second)] = chart.link_count(first) + chart.link_count(second)
      for choice in 0..before.choices() {
        var after = copy before
        move = after.sure_move(chart, choice)
        after.step(chart, move.walker, move.target)
        ways_in.increment((after.place_of(0), after.place_of(1)))
      }
    }
  }

  expect ways_in == ways_out
}

// Node 0 lists 1 to 2,500, and only 1 lists it back. Node 2 doesn't exist.
fn index() -> Chart<Int> {
  var chart = Chart<Int>.new()
  _ = chart.add(0, List.filled_by(2500, i => 1 + i), [])
  _ = chart.add(1, [0], [])
  _ = chart.add(2, [], [])
  chart
}

test "every walker on a start rests once it's held, and one that's woken may try any link" {
  chart = index()
  var walk = Walk.new(1, 3)
  for walker in 0..3 { walk.visit(chart, walker, 0) }
  walk.step(chart, 0, 2)
  expect List.filled_by(walk.choices(), choice => walk.move(chart, choice) is none) == [true; 3]

  walk.wake(chart, 1)
  expect walk.steps == 2 and walk.choices() == 2502
  for choice in 1..=2500 {
    expect walk.move(chart, choice) == Move { walker: 1, target: choice }
  }
}

test "a walker keeps off a node while it's held, and no longer" {
  chart = index()
  var walk = walk_from(chart, [0, 1])
  walk.step(chart, 0, 2)
  for _ in 0..4 { walk.step(chart, 1, 0) }
  expect walk.trails[1] == [1, 1, 1, 1, 0]
}

test "a node is no longer held once a walker has left it" {
  chart = index()
  var walk = walk_from(chart, [0, 1])
  for (walker, target) in [(0, 2), (0, 1), (1, 0)] { walk.step(chart, walker, target) }
  expect walk.trails[1] == [1, 0] and walk.choices() == 2501
}
