// What the lookups have revealed of the graph so far.

// The answer to one lookup. The neighbors keep the order that they were given in.
pub data Listing<Node: Key + Copy + Owned> { neighbors: Set<Node>, traits: Set<Text> }

pub data Link<Node: Key + Copy + Owned> { from: Node, to: Node }

// Nothing is ever removed, so a node's position in `listings` is a lasting name for it. Other
// modules call that position its place.
pub type Chart<Node: Key + Copy + Owned> { pub readonly listings: Map<Node, Listing<Node>> }

pub fn Chart.new() -> Chart<Node> { Chart { listings: Map() } }

// Records a node's answer, and returns its place.
pub fn Chart.add(edit self, node: Node, neighbors: [Node], traits: [Text]) -> Int {
  require not @listings.has(node)

  var others = Set.of(neighbors)
  others.retain(neighbor => neighbor != node)
  @listings[node] = Listing { neighbors: others, traits: Set.of(traits) }
  @listings.size - 1
}

pub fn Chart.link_count(self, place: Int) -> Size { @listings.value_at(place).neighbors.size }

// Whether the node at one place lists the node at another.
pub fn Chart.lists(self, from: Int, to: Int) -> Bool {
  @listings.value_at(from).neighbors.has(@listings.key_at(to))
}

// A link is only known to run one way once both of its ends have been looked up.
pub fn Chart.one_way_links(self) -> List<Link<Node>> {
  var links = List<Link<Node>>()
  for from, listing in @listings {
    for to in listing.neighbors {
      if @listings.get(to) is some(other) and not other.neighbors.has(from) {
        links.push(Link { from, to })
      }
    }
  }

  links
}
