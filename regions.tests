import ./sample { Sample }

// Each node has one link, so every visit has the same weight.
fn plain_nodes() -> Chart<Int> {
  var chart = Chart<Int>.new()
  for node in 0..300 { _ = chart.add(node, [-1], ["node {node}"]) }
  chart
}

// Each walker waits on its start for just the part of its trail that's dropped, if that's a half.
fn walk_over(chart: Chart<Int>, start_count: Size, visits: [List<Int>]) -> Walk {
  var walk = Walk.new(start_count, visits.size)
  for walker, places in visits {
    for _ in places { walk.visit(chart, walker, walker % start_count) }
    for place in places { walk.visit(chart, walker, place) }
  }

  walk
}

fn open_piece(places: [Int], starts: [Int]) -> Piece {
  Piece { places, starts, is_complete: false }
}

test "a piece stands alone at 30 repeats for each of its own walkers, and not at one fewer" {
  (starts, each_start, enough) = match each(0..3) {
    0 => (List.filled(1, 1), 2, 60)
    1 => (List.filled(1, 1), 3, 90)
    else => (List.filled_by(2, i => 1 + i), 2, 120)
  }

  chart = plain_nodes()
  start_count = 1 + starts.size
  pieces = [open_piece([0], [0]), open_piece(starts, starts)]
  for repeats in [enough - 1, enough] {
    visits = List.filled_by(start_count * each_start, walker => {
      List.filled_by(repeats, i => if walker % start_count == 0 { 9 } else { 10 + i })
    })

    places =
      of(chart, walk_over(chart, start_count, visits), pieces, 30).map(region => region.places)
    if repeats == enough { expect places == [starts, [0]] } else { expect places == [[0] + starts] }
  }
}

test "a complete piece needs no sample, and the unfinished ones share their nodes and walkers" {
  chart = plain_nodes()
  walk = walk_over(chart, 3, [[3], [4], [5]])
  complete = Piece { places: [1, 4], starts: [1], is_complete: true }
  regions = of(chart, walk, [open_piece([0, 3], [0]), complete, open_piece([2, 5], [2])], 30)
  expect regions.map(region => region.places) == [[1, 4], [0, 3, 2, 5]]
  expect regions[0].kind is :explored
  expect regions[1].kind is :pooled(measured, _)
    and measured.sample.visits == Map.of_pairs([(3, 1), (5, 1)])
}

test "until a region's starts are all joined, its repeats count as 0" {
  chart = plain_nodes()
  walk = walk_over(chart, 3, [[10, 11, 12], [10, 11, 12], [20, 21, 22]])
  apart = [open_piece([0, 1], [0, 1]), open_piece([2], [2])]
  expect fewest_repeats(of(chart, walk, apart, each(1, 30))) == 0
  expect fewest_repeats(of(chart, walk, [open_piece([0, 1, 2], [0, 1, 2])], 30)) == 3
}

test "walkers that share a start have no repeats until there's one for each of them" {
  chart = plain_nodes()
  for (walkers, repeats) in [(3, 3), (4, 0)] {
    walk = walk_over(chart, 1, List.filled_by(walkers, _ => List.filled_by(3, i => 10 + i)))
    expect fewest_repeats(of(chart, walk, [open_piece([0], [0])], 30)) == repeats
  }
}

// Two teams visit 10 nodes each, from `first` on, which suggests 100 / `repeats` nodes in all.
fn sampled(chart: Chart<Int>, first: Int, repeats: Int, known: Size) -> Region {
  var sample = Sample.new()
  sample.add(chart, List.filled_by(10, i => first + i))
  sample.add(chart, List.filled_by(10, i => first + 10 - repeats + i))
  places = List.filled_by(known, i => first + i)
  measured = measurement.of(chart, Walk.new(2, 2), sample, places)
  Region { places, start_count: 2, kind: :alone(measured) }
}

// Their sizes are a count of 10, an estimate of 50, and an estimate of 20 where 40 were seen.
fn three_regions(chart: Chart<Int>) -> List<Region> {
  counted = Region { places: List.filled_by(10, i => i), start_count: 1, kind: :explored }
  [counted, sampled(chart, 100, 2, 18), sampled(chart, 200, 5, 40)]
}

test "the size adds up every region, and waits for the one with fewest repeats" {
  regions = three_regions(plain_nodes())
  expect fewest_repeats(regions) == 2
  expect total_size(regions, 2) == :estimated(100.0)
  expect total_size(regions, 3) == :withheld
  expect total_size(regions[..1], 3) == :exact(10)
}

test "regions share the weight by their sizes, however few repeats those rest on" {
  chart = plain_nodes()
  found = shares_of(chart, three_regions(chart))
  for (first, share) in [(0, 0.1), (100, 0.5), (200, 0.4)] {
    expect List.filled_by(100, i => found.of_trait("node {first + i}")).sum().is_near(share, 1e-12)
  }
}
