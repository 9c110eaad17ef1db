test "repeated neighbors and traits count once, and a link to oneself not at all" {
  var chart = Chart<Text>.new()
  place = chart.add("a", ["b", "a", "c", "b"], ["red", "red"])
  expect chart.link_count(place) == 2
  expect chart.listings["a"].neighbors.keys() == ["b", "c"]
  expect chart.listings["a"].traits.keys() == ["red"]
}

test "a link runs one way only once its far end has failed to list it" {
  var chart = Chart<Text>.new()
  a = chart.add("a", ["b", "c"], [])
  expect chart.one_way_links() == []

  b = chart.add("b", ["a"], [])
  expect chart.one_way_links() == []

  c = chart.add("c", ["b"], [])
  expect chart.one_way_links() == [Link { from: "a", to: "c" }, Link { from: "c", to: "b" }]
  expect chart.lists(a, c) and not chart.lists(c, a) and chart.lists(b, a)
}

test "pieces are joined only by two-way links, and are complete once nothing is left to look up" {
  var chart = Chart<Text>.new()
  _ = chart.add("start", ["between"], [])
  _ = chart.add("apart", ["start", "unknown"], [])
  _ = chart.add("joined", ["between"], [])
  _ = chart.add("between", ["start", "joined", "beyond"], [])
  _ = chart.add("beyond", ["unknown"], [])
  expect chart.pieces(3) == [
    Piece { places: [0, 3, 2], starts: [0, 2], is_complete: true },
    Piece { places: [1], starts: [1], is_complete: false },
  ]
}
