// Three nodes, whose order by link count is neither their order here nor their order by weight.
fn uneven() -> Shares {
  var chart = Chart<Int>.new()
  hub = chart.add(0, List.filled_by(1000, i => 10 + i), ["red"])
  leaf = chart.add(1, [10], ["red", "round"])
  fork = chart.add(2, [10, 11], [])
  of(chart, [(hub, 1.0), (leaf, 2.0), (fork, 5.0)].map(((place, weight)) => Weighted {
    place,
    weight,
  }))
}

test "a trait's share is its nodes' part of the weight" {
  expect uneven().traits == Map.of_pairs([("red", 0.375), ("round", 0.25)])
}

test "link counts go from the lowest to the highest" {
  expect uneven().link_counts.map(row => (row.links, row.share))
    == [(1, 0.25), (2, 0.625), (1000, 0.125)]
  expect uneven().mean_links() == 126.5
}

test "a range of link counts includes both ends, and needn't have a top" {
  expect uneven().with_links(1, 2) == 0.875 and uneven().with_links(3, 999) == 0.0
  expect uneven().with_links(2) == 0.75
}

test "nine ninths don't add up to more than 1" {
  link_counts = List.filled_by(9, links => LinkCountShare { links, share: 1.0 / 9.0 })
  expect Shares { traits: Map(), link_counts }.with_links(0) == 1.0
}
