// What the lookups have revealed of the graph so far.
part proofs/chart

// The answer to one lookup. The neighbors keep the order that they were given in.
pub data Listing<Node: Key + Copy + Owned> { neighbors: Set<Node>, traits: Set<Text> }

pub data Link<Node: Key + Copy + Owned> { from: Node, to: Node }

// Nothing is ever removed, so a node's position in `listings` is a lasting name for it. Other
// modules call that position its place.
pub type Chart<Node: Key + Copy + Owned> { pub readonly listings: Map<Node, Listing<Node>> }
  claim every node: Node { not @has_link(node, node) }

pub fn Chart.new() -> Chart<Node> { Chart { listings: Map() } }

// Records a node's answer, and returns its place.
pub fn Chart.add(edit self, node: Node, neighbors: [Node], traits: [Text]) -> Int {
  require not @listings.has(node)
  claim @listings.keys() == (old @listings).keys() + [node] and result == old @listings.size
  claim every name: Text { @listings[node].traits.has(name) == traits.has(name) }
  claim every other: Node {
    other == node or identical(@listings.get(other), (old @listings).get(other))
  }

  claim every to: Node { @has_link(node, to) == (to != node and neighbors.has(to)) }
  claim every from: Node {
    every to: Node {
      from == node or @has_link(from, to) == (old self).has_link(from, to)
    }
  }

  claim every from: Int {
    every to: Int {
      if (old self).joins_places(from, to) { @joins_places(from, to) }
    }
  } by {
    @stays_joined(old self, @listings.key_at(from))
  }

  claim every place: Int {
    if (old self).is_explored_from(place) { @is_explored_from(place) }
  } by {
    @stays_explored(old self, @listings.key_at(place))
  }

  var others = Set.of(neighbors)
  others.retain(neighbor => neighbor != node)
  @listings[node] = Listing { neighbors: others, traits: Set.of(traits) }
  @listings.size - 1
}

pub fn Chart.link_count(self, place: Int) -> Size { @listings.value_at(place).neighbors.size }

// Whether the node at one place lists the node at another.
pub fn Chart.lists(self, from: Int, to: Int) -> Bool {
  @listings.value_at(from).neighbors.has(@listings.key_at(to))
}

// A link is only known to run one way once both of its ends have been looked up.
pub fn Chart.one_way_links(self) -> List<Link<Node>> {
  claim every link in result { @runs_one_way(link.from, link.to) }
  claim every from: Node {
    every to: Node {
      if @runs_one_way(from, to) { result.has(Link { from, to }) }
    }
  }

  var links = List<Link<Node>>()
  for from, listing in @listings {
    invariant every a: Node {
      every b: Node {
        if @runs_one_way(a, b) and not _rest.has(a) { links.has(Link { from: a, to: b }) }
      }
    }

    spec before = links
    for to in listing.neighbors {
      invariant every link in before { links.has(link) }
      invariant every b: Node {
        if @runs_one_way(from, b) and not _rest.has(b) { links.has(Link { from, to: b }) }
      }

      if @listings.get(to) is some(other) and not other.neighbors.has(from) {
        links.push(Link { from, to })
      }
    }
  }

  links
}

// Looked-up nodes that are joined by two-way links, and the starting nodes among them. A piece is
// complete if all of its nodes' neighbors have been looked up too, since it then can't grow.
pub data Piece { places: List<Int>, starts: List<Int>, is_complete: Bool }

// Returns the pieces that hold the starting nodes, which are at the first `start_count` places.
pub fn Chart.pieces(self, start_count: Size) -> List<Piece> {
  require start_count <= @listings.size
  claim every start in 0..start_count {
    any piece in result { piece.starts.has(start) }
  }

  claim every piece in result { @is_piece(piece, start_count) }
  claim every piece in result {
    piece.starts.size > 0
      and @joins_all(piece.places)
      and every place in piece.places { @reaches(start_count, place) }
  } by {
    // Any one of a piece's starts is joined to all of it.
    unfold @is_piece(piece, start_count)
    prove @is_piece_of(piece, piece.starts[0])
  }

  claim result.sum(piece => piece.places.size) == @reached_count(start_count)
  claim result.size == @group_count(start_count)
  claim result.all(piece => piece.is_complete) == @is_explored(start_count)

  var pieces = List<Piece>(), is_reached = List.filled(@listings.size, false)
  for start in 0..start_count {
    invariant every place in 0..@listings.size { is_reached[place] == @reaches(start, place) }
    invariant every earlier in 0..start_count {
      if is_reached[earlier] {
        any piece in pieces { piece.starts.has(earlier) }
      }
    }

    invariant pieces.sum(piece => piece.places.size) == is_reached.count(reached => reached)

    // A start opens a new piece only if no earlier start reaches it.
    invariant pieces.size == @group_count(start)

    proof @reaches_all_or_none(start, start)
    if is_reached[start] { continue }
    pieces.push(@piece_from(start, start_count, edit is_reached))
  }

  proof @all_complete_when_explored(pieces, start_count)
  pieces
}

// Finds the piece that holds `start`, and marks its places as reached.
fn Chart.piece_from(self, start: Int, start_count: Size, edit is_reached: List<Bool>) -> Piece {
  require 0 <= start < start_count <= @listings.size, is_reached.size == @listings.size

  spec is_new = every place in 0..@listings.size {
    not ((old is_reached)[place] and @joins_places(start, place))
  }

  claim is_reached.size == @listings.size
  claim if is_new { @is_piece(result, start_count) }
  claim if is_new {
    every other in 0..start_count { result.starts.has(other) == @joins_places(start, other) }
  }

  claim if is_new {
    every place in 0..@listings.size {
      is_reached[place] == ((old is_reached)[place] or @joins_places(start, place))
    }
  }

  claim if is_new {
    is_reached.count(reached => reached)
      == (old is_reached).count(reached => reached) + result.places.size
  }

  proof @joins_itself(@listings.key_at(start))
  is_reached[start] = true

  var places: List<Int> = [start], done = 0, is_complete = true
  while done < places.size {
    decreases is_reached.size - is_reached.count(reached => reached) + places.size - done
    invariant if is_new { @is_piece_so_far(start, places, old is_reached, is_reached) }
    invariant every place in places[..done] {
      every other in 0..@listings.size {
        if is_new and @links_places(place, other) { places.has(other) }
      }
    }

    invariant is_complete
      == every place in places[..done] { @is_surrounded(@listings.key_at(place)) }

    place = places[done]
    done += 1
    spec found = places
    spec in_other_pieces = is_reached.count(reached => reached) - places.size
    spec was_complete = is_complete
    spec node = @listings.key_at(place)
    neighbors = @listings.value_at(place).neighbors
    for neighbor in neighbors {
      invariant if is_new { @is_piece_so_far(start, places, old is_reached, is_reached) }
      invariant found.is_prefix_of(places)
      invariant is_reached.count(reached => reached) - places.size == in_other_pieces
      invariant every other in 0..@listings.size {
        if is_new and @links_places(place, other) and not _rest.has(@listings.key_at(other)) {
          places.has(other)
        }
      }

      invariant if is_complete {
        was_complete and every to: Node {
          if @has_link(node, to) and not _rest.has(to) { @listings.has(to) }
        }
      } else {
        not (was_complete and @is_surrounded(node))
      }

      other = @listings.position(neighbor) else {
        is_complete = false
        continue
      }

      proof if is_new and @links_places(place, other) {
        @joins_one_further(@listings.key_at(start), node, neighbor)
      }

      if not is_reached[other] and @lists(other, place) {
        is_reached[other] = true
        places.push(other)
      }
    }
  }

  starts = places.filter(place => place < start_count)
  piece = Piece { places, starts, is_complete }
  proof if is_new {
    @closed_piece_is_whole(start, piece.places)
    prove @is_piece_of(piece, start)
    prove every other in piece.starts { @is_piece_of(piece, other) } by {
      @joins_the_same(@listings.key_at(start), @listings.key_at(other))
    }
  }

  piece
}

// Whether `from` was looked up, and its answer had `to` as a neighbor.
pub spec fn Chart.has_link(self, from: Node, to: Node) -> Bool {
  @listings.get(from) is some(listing) and listing.neighbors.has(to)
}

pub spec fn Chart.runs_one_way(self, from: Node, to: Node) -> Bool {
  @has_link(from, to) and @listings.has(to) and not @has_link(to, from)
}

pub spec fn Chart.runs_both_ways(self, a: Node, b: Node) -> Bool {
  @has_link(a, b) and @has_link(b, a)
}

pub spec data Route<Node: Key + Copy + Owned> { nodes: List<Node> }

pub spec fn Chart.is_route(self, route: Route<Node>, from: Node, to: Node) -> Bool {
  nodes = route.nodes
  nodes.size > 0
    and nodes[0] == from
    and nodes[nodes.size - 1] == to
    and every i in 1..nodes.size { @runs_both_ways(nodes[i - 1], nodes[i]) }
}

// Whether two-way links lead from one node to the other. Every node is joined to itself.
pub spec fn Chart.joins(self, from: Node, to: Node) -> Bool {
  opaque
  any route: Route<Node> { @is_route(route, from, to) }
}

pub spec fn Chart.has_place(self, place: Int) -> Bool { 0 <= place < @listings.size }

pub spec fn Chart.has_trait(self, place: Int, name: Text) -> Bool {
  @has_place(place) and @listings.value_at(place).traits.has(name)
}

pub spec fn Chart.links_places(self, a: Int, b: Int) -> Bool {
  @has_place(a) and @has_place(b) and @runs_both_ways(@listings.key_at(a), @listings.key_at(b))
}

pub spec fn Chart.joins_places(self, from: Int, to: Int) -> Bool {
  @has_place(from) and @has_place(to) and @joins(@listings.key_at(from), @listings.key_at(to))
}

// Whether two-way links join all of these places together.
pub spec fn Chart.joins_all(self, places: [Int]) -> Bool {
  any from in 0..@listings.size {
    every place in places { @joins_places(from, place) }
  }
}

// Whether two-way links join a place to one of the starts, which are the first `start_count`.
pub spec fn Chart.reaches(self, start_count: Int, place: Int) -> Bool {
  any start in 0..start_count { @joins_places(start, place) }
}

pub spec fn Chart.reached_count(self, start_count: Int) -> Int {
  range_list(0, @listings.size).count(place => @reaches(start_count, place))
}

// How many of the starts aren't joined to an earlier one.
pub spec fn Chart.group_count(self, start_count: Int) -> Int {
  range_list(0, start_count).count(start => not @reaches(start, start))
}

// Whether all of a node's neighbors have been looked up.
pub spec fn Chart.is_surrounded(self, node: Node) -> Bool {
  every to: Node {
    if @has_link(node, to) { @listings.has(to) }
  }
}

// Whether no lookup could join another node to this place.
pub spec fn Chart.is_explored_from(self, place: Int) -> Bool {
  @has_place(place) and every node: Node {
    if @joins(@listings.key_at(place), node) { @is_surrounded(node) }
  }
}

pub spec fn Chart.is_explored(self, start_count: Int) -> Bool {
  every start in 0..start_count { @is_explored_from(start) }
}

pub spec fn Chart.is_piece_of(self, piece: Piece, start: Int) -> Bool {
  (every place: Int { piece.places.has(place) == @joins_places(start, place) })
    and piece.is_complete == @is_explored_from(start)
}

pub spec fn Chart.is_piece(self, piece: Piece, start_count: Int) -> Bool {
  opaque
  piece.starts.size > 0
    and every start in piece.starts { 0 <= start < start_count and @is_piece_of(piece, start) }
}

// Whether this chart has all of another's answers, and perhaps more.
pub spec fn Chart.extends(self, earlier: Chart<Node>) -> Bool {
  every node: Node {
    if earlier.listings.has(node) {
      @listings.has(node) and every to: Node { @has_link(node, to) == earlier.has_link(node, to) }
    }
  }
}
