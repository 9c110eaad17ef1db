fn batches_of(teams: [List<Int>]) -> Batches {
  var places = Map<Int, Int>()
  for team in teams {
    for place in team { places.increment(place) }
  }

  Batches.new(teams, places)
}

test "each team is a batch" {
  batches = batches_of([[7, 9, 7], [9], [5]])
  expect List.filled_by(3, node => copy batches.visits_to(node))
    == [[2, 0, 0], [1, 1, 0], [0, 0, 1]]
}

test "many teams are dealt to 16 batches, and none is split" {
  batches = batches_of(List.filled_by(40, team => List.filled(3, team)))
  expect batches.count == 16
  for team in 0..40 { expect batches.visits_to(team).has(3) }
  for batch in 0..16 {
    expect List.filled_by(40, team => batches.visits_to(team)[batch]).sum() is 6 | 9
  }
}

test "a lone team is cut into quarters" {
  batches = batches_of([[7, 7, 7, 9, 9, 9, 9, 7]])
  expect batches.visits_to(0) == [2, 1, 0, 1] and batches.visits_to(1) == [0, 1, 2, 1]
}

test "uneven batches count as fewer" {
  expect effective_count([2.0, 2.0, 2.0, 0.0]) == 3.0 and effective_count([3.0, 1.0]) == 1.6
  expect effective_count([]) == 0.0
}

test "the reach is that in a table of Student's t" {
  (count, listed) = each((3.0, 4.303), (4.0, 3.182), (8.0, 2.365), (16.0, 2.131))
  expect (reach(count) / listed).is_near(1.0, 0.01)
}

test "a share's range is that in Newcombe's examples" {
  (found, count, low, high) = each((81.0, 263.0, 0.2553, 0.3662), (0.0, 20.0, 0.0, 0.1611))
  range = share_range(found / count, count)
  expect range.0.is_near(low, 1e-4) and range.1.is_near(high, 1e-4)
}
