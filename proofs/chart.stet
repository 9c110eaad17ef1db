// Lemmas about which nodes are joined.
part of chart

pub proof fn Chart.joins_itself(self, node: Node) {
  claim @joins(node, node)

  prove @is_route(Route<Node> { nodes: [node] }, node, node)
}

pub proof fn Chart.joins_one_further(self, from: Node, via: Node, to: Node) {
  require @joins(from, via), @runs_both_ways(via, to)
  claim @joins(from, to)

  prove every route: Route<Node> {
    if @is_route(route, from, via) { @joins(from, to) }
  } by {
    prove @is_route(Route<Node> { nodes: route.nodes + [to] }, from, to)
  }
}

// What holds at one node, and carries across each two-way link, holds at all that are joined to it.
pub proof fn Chart.spreads(self, from: Node, holds: fn(Node) -> Bool) {
  require holds(from)
  require every a: Node {
    every b: Node {
      if holds(a) and @runs_both_ways(a, b) { holds(b) }
    }
  }

  claim every to: Node {
    if @joins(from, to) { holds(to) }
  } by {
    prove every route: Route<Node> {
      if @is_route(route, from, to) { holds(to) }
    } by {
      prove every i in 0..route.nodes.size { holds(route.nodes[i]) }
    }
  }
}

proof fn Chart.joins_onward(self, from: Node, via: Node) {
  require @joins(from, via)
  claim every to: Node {
    if @joins(via, to) { @joins(from, to) }
  }

  prove every a: Node {
    every b: Node {
      if @joins(from, a) and @runs_both_ways(a, b) { @joins(from, b) }
    }
  } by {
    @joins_one_further(from, a, b)
  }

  @spreads(via, node => @joins(from, node))
}

proof fn Chart.joins_the_same(self, one: Node, other: Node) {
  require @joins(one, other)
  claim every node: Node { @joins(one, node) == @joins(other, node) }

  @joins_itself(one)
  prove every a: Node {
    every b: Node {
      if @joins(a, one) and @runs_both_ways(a, b) { @joins(b, one) }
    }
  } by {
    @joins_one_further(b, b, a)
    @joins_onward(b, a)
  }

  @spreads(one, node => @joins(node, one))
  @joins_onward(one, other)
  @joins_onward(other, one)
}

proof fn Chart.reaches_all_or_none(self, start_count: Int, place: Int) {
  claim every other in 0..@listings.size {
    if @joins_places(place, other) { @reaches(start_count, other) == @reaches(start_count, place) }
  } by {
    @joins_itself(@listings.key_at(place))
    @joins_the_same(@listings.key_at(place), @listings.key_at(other))
    prove every start in 0..start_count {
      @joins_places(start, place) == @joins_places(start, other)
    } by {
      if @joins_places(start, place) {
        @joins_onward(@listings.key_at(start), @listings.key_at(place))
      }

      if @joins_places(start, other) {
        @joins_onward(@listings.key_at(start), @listings.key_at(other))
      }
    }
  }
}

// `piece_from` has gathered only places that are joined to `start`, and has marked each one once.
spec fn Chart.is_piece_so_far(
  self,
  start: Int,
  places: [Int],
  before: [Bool],
  marks: [Bool],
) -> Bool {
  marks.size == @listings.size
    and before.size == @listings.size
    and places.has(start)
    and (every place in places { @joins_places(start, place) })
    and (every place in 0..marks.size { marks[place] == (before[place] or places.has(place)) })
    and marks.count(reached => reached) == before.count(reached => reached) + places.size
}

// Once no two-way link leads out of the places that `piece_from` has gathered, it's done.
proof fn Chart.closed_piece_is_whole(self, start: Int, places: [Int]) {
  require places.has(start),
    @has_place(start),
    every place in places { @joins_places(start, place) }
  require every place in places {
    every other in 0..@listings.size {
      if @links_places(place, other) { places.has(other) }
    }
  }

  claim every place: Int { places.has(place) == @joins_places(start, place) }
  claim @is_explored_from(start)
    == every place in places { @is_surrounded(@listings.key_at(place)) }

  @spreads(
    @listings.key_at(start),
    node => @listings.position(node) is some(place) and places.has(place),
  )
}

proof fn Chart.all_complete_when_explored(self, pieces: [Piece], start_count: Int) {
  require every start in 0..start_count {
    any piece in pieces { piece.starts.has(start) }
  }

  require every piece in pieces { @is_piece(piece, start_count) }
  claim pieces.all(piece => piece.is_complete) == @is_explored(start_count)
}

pub proof fn Chart.stays_joined(self, earlier: Chart<Node>, from: Node) {
  require @extends(earlier)
  claim every to: Node {
    if earlier.joins(from, to) { @joins(from, to) }
  }

  @joins_itself(from)
  prove every a: Node {
    every b: Node {
      if @joins(from, a) and earlier.runs_both_ways(a, b) { @joins(from, b) }
    }
  } by {
    @joins_one_further(from, a, b)
  }

  earlier.spreads(from, node => @joins(from, node))
}

pub proof fn Chart.reaches_a_start(self, start_count: Int, start: Int) {
  require 0 <= start < start_count, @has_place(start)
  claim @reaches(start_count, start)

  @joins_itself(@listings.key_at(start))
}

pub proof fn Chart.reaches_one_further(self, start_count: Int, from: Int, to: Int) {
  require @reaches(start_count, from), @links_places(from, to)
  claim @reaches(start_count, to)

  prove every start in 0..start_count {
    if @joins_places(start, from) { @joins_places(start, to) }
  } by {
    @joins_one_further(@listings.key_at(start), @listings.key_at(from), @listings.key_at(to))
  }
}

// Once all that's joined to a node is surrounded, further answers join nothing more to it.
pub proof fn Chart.stays_explored(self, earlier: Chart<Node>, from: Node) {
  require @extends(earlier), earlier.listings.has(from)
  require every node: Node {
    if earlier.joins(from, node) { earlier.is_surrounded(node) }
  }

  claim every to: Node {
    if @joins(from, to) { earlier.joins(from, to) and earlier.listings.has(to) }
  }

  earlier.joins_itself(from)
  prove every a: Node {
    every b: Node {
      if earlier.joins(from, a) and earlier.runs_both_ways(a, b) { earlier.joins(from, b) }
    }
  } by {
    earlier.joins_one_further(from, a, b)
  }

  @spreads(from, node => earlier.joins(from, node) and earlier.listings.has(node))
}

pub proof fn Chart.lone_node_is_explored(self, place: Int) {
  require @has_place(place)
  claim @link_count(place) > 0 or @is_explored_from(place)
}

pub proof fn Chart.reaches_no_fewer(
  self,
  earlier: Chart<Node>,
  earlier_starts: Int,
  start_count: Int,
) {
  require earlier.listings.size <= @listings.size, earlier_starts <= start_count
  require every from: Int {
    every to: Int {
      if earlier.joins_places(from, to) { @joins_places(from, to) }
    }
  }

  claim earlier.reached_count(earlier_starts) <= @reached_count(start_count)

  prove every count in 0..@listings.size + 1 {
    range_list(0, min(count, earlier.listings.size))
        .count(place => earlier.reaches(earlier_starts, place))
      <= range_list(0, count).count(place => @reaches(start_count, place))
  }
}
