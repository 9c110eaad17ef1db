fn batches_of(teams: [List<Int>]) -> Batches {
  var places = Map<Int, Int>()
  for team in teams {
    for place in team { places.increment(place) }
  }

  Batches.new(teams, places)
}

test "each team is a batch" {
  batches = batches_of([[7, 9, 7], [9], [5]])
  expect List.filled_by(3, row => copy batches.visits_in(row)) == [[2, 0, 0], [1, 1, 0], [0, 0, 1]]
}

test "many teams are dealt to 16 batches, and none is split" {
  batches = batches_of(List.filled_by(40, team => List.filled(3, team)))
  expect batches.count == 16
  for team in 0..40 { expect batches.visits_in(team).has(3) }
  for batch in 0..16 {
    expect List.filled_by(40, team => batches.visits_in(team)[batch]).sum() is 6 | 9
  }
}

test "a lone team is cut into quarters" {
  batches = batches_of([[7, 7, 7, 9, 9, 9, 9, 7]])
  expect batches.visits_in(0) == [2, 1, 0, 1] and batches.visits_in(1) == [0, 1, 2, 1]
}
