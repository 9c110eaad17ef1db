// Catalogs whose links are worked out when they're asked for, so that they can be huge.
import graphwalk { Options }
import random
import ./runs { Answer, Outcome }

// The links of one product among `count`, which has to be odd for them all to run both ways.
pub fn related(node: Int, count: Int) -> List<Int> {
  [node + 1, node - 1, 2 * node, node * (count + 1) / 2].map(n => n.floor_mod(count))
}

// Every fourth node is on sale.
pub fn sale(node: Int) -> List<Text> {
  if node % 4 == 0 { ["on sale"] } else { [] }
}

// The answer for one product among `count`.
pub fn product(node: Int, count: Int) -> Answer<Int> {
  Answer { neighbors: related(node, count), traits: sale(node) }
}

// Different products, drawn at random from the first `count`.
pub fn draw(how_many: Size, count: Int, seed: Int) -> List<Int> {
  var rng = random.stream(seed, count), drawn = Set<Int>()
  while drawn.size < how_many { drawn.add(rng.below(count)) }
  drawn.keys()
}

pub const index = -1

// A catalog with an index page. The nodes from `products` on don't exist.
pub data IndexedCatalog {
  products: Size,
  index_lists: List<Int>,

  // A product lists the index if it's a multiple of this.
  lists_back_every: Int = Int.max_value(),
}

// Its index lists the products that list it back, and `missing` nodes that don't exist.
pub fn with_missing(
  products: Size,
  missing: Size,
  lists_back_every: Int = Int.max_value(),
) -> IndexedCatalog {
  listed = List.filled_by((products - 1) / lists_back_every + 1, i => i * lists_back_every)
  IndexedCatalog {
    products,
    index_lists: listed + List.filled_by(missing, i => products + i),
    lists_back_every,
  }
}

fn IndexedCatalog.look_up(self, node: Int) -> Answer<Int> {
  if node == index { return Answer { neighbors: @index_lists, traits: ["index"] } }
  if node >= @products { return Answer { neighbors: [] } }

  var found = product(node, @products)
  if node % @lists_back_every == 0 { found.neighbors.push(index) }
  found
}

pub fn IndexedCatalog.survey(
  self,
  starts: [Int],
  budget: Int,
  seed: Int,
  options: Options = Options {},
) -> Outcome<Int> {
  runs.survey(starts, budget, seed, node => @look_up(node), options)
}
