// Node n has n + 1 links.
fn staircase() -> Chart<Int> {
  var chart = Chart<Int>.new()
  for node in 0..4 {
    _ = chart.add(node, List.filled_by(node + 1, i => 100 + i), [])
  }

  chart
}

fn sample_of(trails: [List<Int>]) -> Sample {
  chart = staircase()
  var sample = Sample.new()
  for trail in trails { sample.add(chart, trail) }
  sample
}

test "the first tenth of a trail isn't counted, and so its start never is" {
  expect sample_of([[0]]).visits.is_empty()
  expect sample_of([[0, 1, 1]]).visits == Map.of_pairs([(1, 2)])
  expect sample_of([List.filled(3, 0) + List.filled(17, 1)]).visits
    == Map.of_pairs([(0, 1), (1, 17)])
}

test "a repeat is a node that two walkers visited, however often" {
  expect sample_of([[0, 1, 2, 1, 2], [0, 3, 3]]).repeats() == 0
  expect sample_of([[0, 1, 2, 1, 2], [0, 1, 1], [0, 1, 3]]).repeats() == 1
}

type Place = Int where 0 <= it < 4
type ShortTrail = List<Place> where it.size <= 10

test "the node count is what going through every pair of visits gives" (trails: List<ShortTrail>) {
  var visits = List<(Int, Int)>()
  for walker, trail in trails {
    for at in 1..trail.size { visits.push((walker, trail[at])) }
  }

  var ratios = 0.0, matches = 0
  for (walker, place) in visits {
    for (other_walker, other_place) in visits {
      if walker == other_walker { continue }
      ratios += F64(place + 1) / F64(other_place + 1)
      if place == other_place { matches += 1 }
    }
  }

  sample = sample_of(trails.map(trail => trail.map(place => Int(place))))
  expect sample.node_count().is_near(ratios / F64(max(matches, 2)), 1e-9)
}
