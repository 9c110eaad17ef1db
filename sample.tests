// Node n has n + 1 links. One is to the next node, and the rest are to nodes that aren't looked up.
pub fn staircase() -> Chart<Int> {
  var chart = Chart<Int>.new()
  for node in 0..4 {
    _ = chart.add(node, [node + 1] + List.filled_by(node, i => 100 + i), [])
  }

  chart
}

pub fn sample_of(teams: [List<Int>]) -> Sample {
  chart = staircase()
  var sample = Sample.new()
  for places in teams { sample.add(chart, places) }
  sample
}

test "a repeat is a node that two teams visited, however often" {
  expect sample_of([[1, 2, 1, 2], [3, 3]]).repeats() == 0
  expect sample_of([[1, 2, 1, 2], [1, 1], [1, 3]]).repeats() == 1
}

test "nodes that are visited in proportion to their link counts get equal weights" {
  sample = sample_of(List.filled_by(4, place => List.filled(25 * (place + 1), place)))
  nodes = sample.weighted_nodes(staircase(), 12.0)
  expect nodes.map(node => node.place) == [0, 1, 2, 3]
  expect nodes.all(node => node.weight.is_near(3.0, 1e-12))
}
