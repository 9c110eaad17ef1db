// Graphs that are stored in full, so that their truth is known.
import graphwalk { Options, Report }
import random
import ./catalogs { related }
import ./runs { Answer, Outcome }

// Its nodes are the positions in `links`.
pub data Graph { links: List<List<Int>> }

pub fn Graph.new(size: Size) -> Graph { Graph { links: List.filled(size, List<Int>()) } }

pub fn Graph.join(edit self, a: Int, b: Int) {
  @links[a].push(b)
  @links[b].push(a)
}

pub fn path(size: Size) -> Graph {
  var graph = Graph.new(size)
  for node in 1..size { graph.join(node - 1, node) }
  graph
}

pub fn catalog(size: Size) -> Graph {
  Graph { links: List.filled_by(size, product => related(product, size)) }
}

pub fn grid(side: Size) -> Graph {
  var graph = Graph.new(side * side)
  for node in 0..graph.links.size {
    if node % side < side - 1 { graph.join(node, node + 1) }
    if node + side < graph.links.size { graph.join(node, node + side) }
  }

  graph
}

// Node 0 is linked to each of the others.
pub fn star(leaves: Size) -> Graph {
  var graph = Graph.new(leaves + 1)
  for leaf in 1..=leaves { graph.join(0, leaf) }
  graph
}

// Adds `size` new nodes that all link to each other.
pub fn Graph.add_clique(edit self, size: Size) {
  first = @links.size
  @links.grow_by(size, List<Int>())
  for a in first..first + size {
    for b in first..a { @join(a, b) }
  }
}

// Each new node links to three older ones, in proportion to their link counts, which makes hubs.
pub fn with_hubs(size: Size, seed: Int) -> Graph {
  var graph = Graph.new(size), rng = random.new(seed), ends: List<Int> = [0]
  for node in 1..size {
    for other in Set.of(List.filled_by(3, _ => ends[rng.below(ends.size)])) {
      graph.join(node, other)
      ends.extend([node, other])
    }
  }

  graph
}

// Each node makes four links. Most stay in its cluster, and the `far` ones may go anywhere.
pub fn clustered(clusters: Size, seed: Int, width: Size = 20, far: F64 = 0.05) -> Graph {
  size = width * clusters
  var graph = Graph.new(size), rng = random.new(seed)
  for node in 0..size {
    for _ in 0..4 {
      graph.join(
        node,
        if rng.chance(far) { rng.below(size) } else { node / width * width + rng.below(width) },
      )
    }
  }

  graph
}

// It has 100,000 nodes in clusters of 200, which one link in 100 leaves.
pub fn tight_clusters() -> Graph { clustered(500, 1, width: 200, far: 0.01) }

// The first graph's nodes, and then the second's, with no link between them.
pub fn side_by_side(first: Graph, second: Graph) -> Graph {
  shifted = second.links.map(links => links.map(node => node + first.links.size))
  Graph { links: first.links + shifted }
}

pub type SmallNode = Int where 0 <= it < 7

// A tangle has one-way links, repeated links, links from a node to itself and nodes with no links.
pub data Strand { from: SmallNode, to: SmallNode, is_two_way: Bool }

pub fn tangle(strands: [Strand]) -> Graph {
  var graph = Graph.new(7)
  for strand in strands {
    graph.links[strand.from].push(strand.to)
    if strand.is_two_way { graph.links[strand.to].push(strand.from) }
  }

  graph
}

// The walkers are drawn toward "popular" nodes, and are indifferent to "even" ones.
pub fn Graph.traits(self, node: Int) -> List<Text> {
  var traits: List<Text> = ["any", "node {node}"]
  if node % 2 == 0 { traits.push("even") }
  if @links[node].size >= 8 { traits.push("popular") }
  traits
}

// The true share of the nodes that have a trait.
pub fn Graph.share(self, name: Str) -> F64 {
  F64(List.filled_by(@links.size, node => Int(@traits(node).has(name))).sum()) / F64(@links.size)
}

pub fn Graph.look_up(self, node: Int) -> Answer<Int> {
  Answer { neighbors: @links[node], traits: @traits(node) }
}

pub fn Graph.survey(
  self,
  starts: [Int],
  budget: Int,
  seed: Int,
  options: Options = Options {},
) -> Outcome<Int> {
  runs.survey(starts, budget, seed, node => @look_up(node), options)
}

pub fn Graph.report(self, starts: [Int], budget: Int, seed: Int) -> Report<Int> {
  @survey(starts, budget, seed).report
}

// The nodes that two-way links join to the starts, found the slow way.
pub fn Graph.reachable(self, starts: [Int]) -> Set<Int> {
  var reached = Set.of(starts)
  for _ in @links {
    for from in reached.keys() {
      reached.extend(@links[from].filter(to => @links[to].has(from)))
    }
  }

  reached
}
