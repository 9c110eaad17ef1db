// What the lookups have revealed of the graph so far.

// The answer to one lookup. The neighbors keep the order that they were given in.
pub data Listing<Node: Key + Copy + Owned> { neighbors: Set<Node>, traits: Set<Text> }

pub data Link<Node: Key + Copy + Owned> { from: Node, to: Node }

// Nothing is ever removed, so a node's position in `listings` is a lasting name for it. Other
// modules call that position its place.
pub type Chart<Node: Key + Copy + Owned> { pub readonly listings: Map<Node, Listing<Node>> }

pub fn Chart.new() -> Chart<Node> { Chart { listings: Map() } }

// Records a node's answer, and returns its place.
pub fn Chart.add(edit self, node: Node, neighbors: [Node], traits: [Text]) -> Int {
  require not @listings.has(node)
  claim @listings.keys() == (old @listings).keys() + [node] and result == old @listings.size
  claim every to: Node { @has_link(node, to) == (to != node and neighbors.has(to)) }
  claim every from: Node {
    every to: Node {
      from == node or @has_link(from, to) == (old self).has_link(from, to)
    }
  }

  var others = Set.of(neighbors)
  others.retain(neighbor => neighbor != node)
  @listings[node] = Listing { neighbors: others, traits: Set.of(traits) }
  @listings.size - 1
}

pub fn Chart.link_count(self, place: Int) -> Size { @listings.value_at(place).neighbors.size }

// Whether the node at one place lists the node at another.
pub fn Chart.lists(self, from: Int, to: Int) -> Bool {
  @listings.value_at(from).neighbors.has(@listings.key_at(to))
}

// A link is only known to run one way once both of its ends have been looked up.
pub fn Chart.one_way_links(self) -> List<Link<Node>> {
  claim every link in result { @runs_one_way(link.from, link.to) }
  claim every from: Node {
    every to: Node {
      if @runs_one_way(from, to) { result.has(Link { from, to }) }
    }
  }

  var links = List<Link<Node>>()
  for from, listing in @listings {
    invariant every a: Node {
      every b: Node {
        if @runs_one_way(a, b) and not _rest.has(a) { links.has(Link { from: a, to: b }) }
      }
    }

    spec before = links
    for to in listing.neighbors {
      invariant every link in before { links.has(link) }
      invariant every b: Node {
        if @runs_one_way(from, b) and not _rest.has(b) { links.has(Link { from, to: b }) }
      }

      if @listings.get(to) is some(other) and not other.neighbors.has(from) {
        links.push(Link { from, to })
      }
    }
  }

  links
}

// Looked-up nodes that are joined by two-way links, and the starting nodes among them. A piece is
// complete if all of its nodes' neighbors have been looked up too, since it then can't grow.
pub data Piece { places: List<Int>, starts: List<Int>, is_complete: Bool }

// Returns the pieces that hold the starting nodes, which are at the first `start_count` places.
pub fn Chart.pieces(self, start_count: Size) -> List<Piece> {
  var pieces = List<Piece>(), is_reached = List.filled(@listings.size, false)
  for start in 0..start_count {
    if is_reached[start] { continue }
    is_reached[start] = true

    var places: List<Int> = [start], done = 0, is_complete = true
    while done < places.size {
      decreases places.size - done + is_reached.count(reached => not reached)

      place = places[done]
      done += 1
      spec most = places.size + is_reached.count(reached => not reached)
      for neighbor in @listings.value_at(place).neighbors {
        invariant places.size + is_reached.count(reached => not reached) == most

        other = @listings.position(neighbor) else {
          is_complete = false
          continue
        }

        if not is_reached[other] and @lists(other, place) {
          is_reached[other] = true
          places.push(other)
        }
      }
    }

    starts = places.filter(place => place < start_count)
    pieces.push(Piece { places, starts, is_complete })
  }

  pieces
}

// Whether `from` was looked up, and its answer had `to` as a neighbor.
pub spec fn Chart.has_link(self, from: Node, to: Node) -> Bool {
  @listings.get(from) is some(listing) and listing.neighbors.has(to)
}

pub spec fn Chart.runs_one_way(self, from: Node, to: Node) -> Bool {
  @has_link(from, to) and @listings.has(to) and not @has_link(to, from)
}
