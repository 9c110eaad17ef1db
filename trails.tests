// Three starts, and then places 3 and 4, each with one link.
fn five_nodes() -> Chart<Int> {
  var chart = Chart<Int>.new()
  for node in 0..5 { _ = chart.add(node, [100], []) }
  chart
}

// Each start has two walkers, which take 19 steps. Those from the last start go to place 4, and the
// rest to place 3.
fn six_walkers(chart: Chart<Int>) -> Walk {
  var walk = Walk.new(3, 6)
  for start in 0..3 {
    for walker in walk.walkers_of([start]) {
      walk.visit(chart, walker, start)
      for _ in 0..19 {
        walk.visit(chart, walker, if start == 2 { 4 } else { 3 })
      }
    }
  }

  walk
}

test "with several starts, a tenth of each trail is dropped, and one start's walkers don't meet" {
  chart = five_nodes()
  apart = sample_from(chart, six_walkers(chart), [0, 2])
  expect apart.visits == Map.of_pairs([(3, 36), (4, 36)]) and apart.repeats() == 0
  expect sample_from(chart, six_walkers(chart), [0, 1]).repeats() == 1
}

test "with one start, half of each trail is dropped, and its walkers do meet" {
  chart = five_nodes()
  sample = sample_from(chart, six_walkers(chart), [0])
  expect sample.visits == Map.of_pairs([(3, 20)]) and sample.repeats() == 1
}

test "a start isn't counted as a visit" {
  expect after_warm_up([7], each(WarmUp.all)).is_empty()
  expect after_warm_up([7, 8], each(WarmUp.all)) == [8]
}

test "a trail is its start, the steps in its warm-up and then the rest" {
  trail = List.filled_by(each(1, 2, 10, 11, 25), i => i)
  warm_up = each(WarmUp.all)
  expect trail[..1] + steps_in_warm_up(trail, warm_up) + after_warm_up(trail, warm_up) == trail
}
