import ./sample { sample_of, staircase }

type Place = Int where 0 <= it < 4

test "the node count is what going through every pair of visits gives" (teams: List<List<Place>>) {
  sample = sample_of(teams.map(places => places.map(place => Int(place))))
  batched = sample.batches()
  var visits = List<(Int, Int)>()
  for row, place in sample.visits.keys() {
    for batch, count in batched.visits_in(row) { visits.grow_by(count, (batch, place)) }
  }

  var ratios = 0.0, matches = 0.0, all_say = 0.0
  for (batch, place) in visits {
    // Whole twelfths are exact, where thousands of added floats would drift.
    var twelfths = 0, same = 0, nearby = 0
    for (other_batch, other_place) in visits {
      if batch == other_batch {
        nearby += Int(other_place == place or other_place == place + 1)
      } else {
        twelfths += 12 * (place + 1) / (other_place + 1)
        same += Int(place == other_place)
      }
    }

    say = 1.0 / F64(max(nearby, 3)).powi(2)
    ratios += say * F64(twelfths) / 12.0
    matches += say * F64(same)
    all_say += say
  }

  nodes = if visits.is_empty() {
    0.0
  } else {
    ratios / max(matches, 2.0 * all_say / F64(visits.size))
  }

  expect of(staircase(), sample, batched).nodes.is_near(nodes, 1e-9)
}

test "damping hubs doesn't skew the node count, if visits are in proportion to link counts" {
  var chart = Chart<Int>.new(), visits = List<Int>()
  for node, links in [3, 20, 45, 400] {
    visits.grow_by(links, chart.add(node, List.filled_by(links, i => 100 + i), []))
  }

  var sample = Sample.new(damps_hubs: each(false, true))
  for _ in 0..2 { sample.add(chart, visits) }
  expect of(chart, sample, sample.batches()).nodes.is_near(4.0, 1e-9)
}
