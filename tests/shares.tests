// When there are shares, and how near they are to the truth.
import graphwalk { Survey }
import ./helpers/graphs { SmallNode, Strand }
import ./helpers/results { shares_in }

test "hubs don't pull the shares toward themselves" {
  graph = graphs.with_hubs(10_000, 1)
  runs = List.filled_by(20, seed => shares_in(graph.report([0], 1000, seed)))

  // Uncorrected, about 45% of the visits would be to popular nodes.
  popular = graph.share("popular")
  expect popular < 0.18
  expect runs.all(run => run.of_trait("popular").is_near(popular, 0.05))
  expect (runs.sum(run => run.of_trait("popular")) / 20.0).is_near(popular, 0.01)
  expect (runs.sum(run => run.of_trait("even")) / 20.0).is_near(0.5, 0.015)

  three = F64(graph.links.count(links => links.size == 3)) / 10_000.0
  expect (runs.sum(run => run.with_links(3, 3)) / 20.0).is_near(three, 0.015)
  expect (runs.sum(run => run.mean_links()) / 20.0).is_near(6.0, 0.1)
}

test "one-way links don't skew the shares, and the nodes beyond them don't count" {
  var graph = graphs.with_hubs(5000, 1)
  graph.add_clique(100)
  for node in 0..5000 by 2 { graph.links[node].extend([5000 + node % 99, 5099]) }

  runs = List.filled_by(10, seed => shares_in(graph.report([0], 1500, seed)))
  expect (runs.sum(run => run.of_trait("even")) / 10.0).is_near(0.5, 0.02)
  expect runs.all(run => run.of_trait("node 5099") == 0.0)
}

test "nodes whose links nearly all run one way stand for the unseen ones like them" {
  var graph = graphs.side_by_side(graphs.with_hubs(20_000, 1), graphs.Graph.new(150))
  for node in 0..20_000 by 2 {
    graph.links[node].extend(List.filled_by(150, i => 20_000 + i))
  }

  runs = List.filled_by(5, seed => shares_in(graph.report([19_999], 2000, seed)))
  expect (runs.sum(run => run.of_trait("even")) / 5.0).is_near(0.5, 0.03)
}

test "a start in a tiny piece counts for only that piece's nodes" {
  var graph = graphs.with_hubs(5000, 1)
  graph.add_clique(1)
  shares = shares_in(graph.report([0, 5000], 1500, 1))
  expect 0.7 / 5000.0 < shares.of_trait("node 5000") < 1.4 / 5000.0
  expect shares.with_links(0, 0) == shares.of_trait("node 5000")
}

test "there are no shares before the first step" {
  expect Survey<Int>.new([0], 5).report().shares is none
  expect graphs.path(10).report([0, 5], 2, 1).shares is none
  expect graphs.path(10).report([0, 5], 3, 1).shares is not none
}

test "there are shares even if the only step was in a piece that's now complete" {
  var survey = Survey<Int>.new([1, 2], 3)
  for (node, neighbor) in [(1, 0), (2, 3), (0, 9)] {
    expect survey.next(_ => 0) == node
    survey.answer(node, [neighbor], ["node {node}"])
  }

  expect shares_in(survey.report()).traits == Map.of_pairs([("node 1", 0.5), ("node 2", 0.5)])
}

test "the shares of a graph that's fully explored are exact" {
  shares = shares_in(graphs.path(8).report([0], 100, 1))
  expect shares.link_counts.map(row => (row.links, row.share)) == [(1, 0.25), (2, 0.75)]
  expect shares.mean_links() == 1.75 and shares.with_links(2) == 0.75
  expect shares.of_trait("even") == 0.5 and shares.of_trait("unheard of") == 0.0
}

test "at any budget, the shares are fractions of reachable nodes alone" (
  strands: List<Strand>,
  starts: (SmallNode, SmallNode),
  spare: SmallNode,
  seed: Int,
) {
  graph = graphs.tangle(strands)
  shares = shares_in(graph.report([starts.0, starts.1], 3 + spare, seed))
  expect shares.of_trait("any") == 1.0 and shares.traits.all((_, share) => 0.0 < share <= 1.0)
  expect shares.with_links(0).is_near(1.0, 1e-12)

  reachable = graph.reachable([starts.0, starts.1])
  for node in 0..7 {
    if not reachable.has(node) { expect shares.of_trait("node {node}") == 0.0 }
  }
}

test "every share that a caller can ask for is from 0 to 1" (seed: Int) {
  shares = shares_in(graphs.with_hubs(300, seed).report([0], 100, seed))
  var found = shares.traits.values() + shares.link_counts.map(row => row.share)
  for low in shares.link_counts {
    for high in shares.link_counts { found.push(shares.with_links(low.links, high.links)) }
  }

  for share in found { expect 0.0 <= share <= 1.0 }
}
