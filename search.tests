test "only a reachable node's neighbor counts as still to be looked up" {
  var chart = Chart<Text>.new(), search = Search.new(2)
  _ = chart.add("alone", [], [])
  _ = chart.add("start", ["beyond", "joined"], [])
  _ = chart.add("beyond", ["unknown"], [])
  expect search.finds_more(chart)

  _ = chart.add("joined", ["start", "last"], [])
  expect search.finds_more(chart) and search.finds_more(chart)

  _ = chart.add("last", [], [])
  expect not search.finds_more(chart)
}

test "a node that was first met by a one-way link counts once it's joined by another" {
  var chart = Chart<Text>.new(), search = Search.new(1)
  _ = chart.add("start", ["late", "between"], [])
  _ = chart.add("late", ["between", "last"], [])
  expect search.finds_more(chart)

  _ = chart.add("between", ["start", "late"], [])
  expect search.finds_more(chart)

  _ = chart.add("last", [], [])
  expect not search.finds_more(chart)
}
