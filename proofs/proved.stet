// Lemmas that carry what's true of a survey's answers over to the whole graph.
part of proved

// Whether each answer in the chart is what the graph has for that node.
spec fn is_drawn_from<Node: Key + Copy + Owned>(known: Chart<Node>, graph: Chart<Node>) -> Bool {
  graph.extends(known) and every node: Node {
    every name: Text {
      if known.listings.get(node) is some(listing) and listing.traits.has(name) {
        graph.listings.get(node) is some(whole) and whole.traits.has(name)
      }
    }
  }
}

proof fn stays_drawn_from<Node: Key + Copy + Owned>(
  before: Chart<Node>,
  after: Chart<Node>,
  graph: Chart<Node>,
  node: Node,
) {
  require is_drawn_from(before, graph), graph.listings.has(node), after.listings.has(node)
  require every other: Node {
    other == node or identical(after.listings.get(other), before.listings.get(other))
  }

  require every to: Node { after.has_link(node, to) == graph.has_link(node, to) }
  require every name: Text {
    after.listings[node].traits.has(name) == graph.listings[node].traits.has(name)
  }

  claim is_drawn_from(after, graph)
}

proof fn reached_is_reachable<Node: Key + Copy + Owned>(
  survey: Survey<Node>,
  graph: Chart<Node>,
  starts: [Node],
) {
  spec known = survey.chart

  require is_drawn_from(known, graph)
  require every start: Node { survey.starts.has(start) == starts.has(start) }

  claim every place in 0..known.listings.size {
    if known.reaches(survey.starts.size, place) {
      is_reachable(graph, starts, known.listings.key_at(place))
    }
  } by {
    prove every start in 0..survey.starts.size {
      if known.joins_places(start, place) {
        is_reachable(graph, starts, known.listings.key_at(place))
      }
    } by {
      graph.stays_joined(known, known.listings.key_at(start))
      prove starts.has(survey.starts.key_at(start))
    }
  }

  claim every place in 0..known.listings.size {
    every name: Text {
      if known.reaches(survey.starts.size, place) and known.has_trait(place, name) {
        is_reachable_trait(graph, starts, name)
      }
    }
  }
}

proof fn all_are_counted<Node: Key + Copy + Owned>(
  survey: Survey<Node>,
  graph: Chart<Node>,
  starts: [Node],
) {
  spec known = survey.chart

  require is_drawn_from(known, graph), survey.is_explored()
  require every start: Node { survey.starts.has(start) == starts.has(start) }

  claim known.reached_count(survey.starts.size)
    == graph.listings.keys().count(node => is_reachable(graph, starts, node))

  reached_is_reachable(survey, graph, starts)
  prove every start in starts {
    every node: Node {
      if graph.joins(start, node) {
        known.listings.position(node) is some(place) and known.reaches(survey.starts.size, place)
      }
    }
  } by {
    if survey.starts.position(start) is some(at) {
      prove known.is_explored_from(at) and known.listings.key_at(at) == start
      graph.stays_explored(known, start)
      prove known.listings.position(node) is some(place) and known.joins_places(at, place)
    }
  }

  prove every place in 0..known.listings.size {
    known.reaches(survey.starts.size, place)
      == is_reachable(graph, starts, known.listings.key_at(place))
  }

  seen = known.listings.keys().filter(node => is_reachable(graph, starts, node))
  all = graph.listings.keys().filter(node => is_reachable(graph, starts, node))
  prove seen.size == known.reached_count(survey.starts.size)
  prove seen.all_distinct(node => node)
  prove all.all_distinct(node => node)
  prove every node in seen {
    graph.listings.has(node) and is_reachable(graph, starts, node)
  }

  prove every node in seen { all.has(node) }
  prove every node in all {
    known.listings.has(node) and is_reachable(graph, starts, node)
  }

  prove every node in all { seen.has(node) }
  pigeonhole(seen, node => node, all)
  pigeonhole(all, node => node, seen)
}
