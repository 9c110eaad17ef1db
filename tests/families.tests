// Surveys catalogs with a few dense families, such as the sizes and colors of one product.
import random
import ./helpers/catalogs { draw, related }
import ./helpers/graphs { Graph }
import ./helpers/results { holds_size, is_size_within }
import ./helpers/runs { Answer }
import ./helpers/trials { sizes_mostly_hold }

// The extra nodes follow the products. Every tenth one is linked to a product.
data FamilyCatalog { products: Int, extra: Int, family: Size }

fn FamilyCatalog.links(self, node: Int) -> List<Int> {
  if node < @products {
    is_gate = node % 100 == 0 and node / 10 < @extra
    return related(node, @products) + if is_gate { [@products + node / 10] } else { [] }
  }

  number = node - @products
  members = List.filled_by(@family, i => node - number % @family + i)
  members + if number % 10 == 0 { [10 * number] } else { [] }
}

test "a few dense families don't inflate the size of a large catalog" {
  set_time_limit(600s)
  catalog = FamilyCatalog { products: 100_003, extra: 5000, family: each(20, 50, 100) }
  reports = trials.reports(105_003, 8, 10_000, node => catalog.links(node))
  expect reports.count(report => is_size_within(report, 2.0, 105_003)) >= 90
  expect sizes_mostly_hold(reports, 105_003)
}

test "nor that of a small one" {
  set_time_limit(120s)
  catalog = FamilyCatalog { products: 10_007, extra: 1000, family: 100 }
  reports = trials.reports(11_007, 8, 2000, node => catalog.links(node))
  expect reports.count(report => is_size_within(report, 3.0, 11_007)) >= 90
  expect sizes_mostly_hold(reports, 11_007)
}

// How a family's members are linked to each other.
type Shape = all_to_all | to_the_first | to_the_first_five | rows_and_columns

fn Shape.links(self, member: Int, earlier: Int) -> Bool {
  match self {
    :all_to_all => true
    :to_the_first => earlier == 0
    :to_the_first_five => earlier < 5 and member >= 5
    :rows_and_columns => member / 4 == earlier / 4 or member % 4 == earlier % 4
  }
}

// From a fiftieth to a third of its nodes are in families, whose sizes and ways out are all drawn.
fn with_families(shape: Shape, seed: Int) -> Graph {
  products = 10_007
  var graph = graphs.catalog(products)
  var rng = random.stream(seed, 0)
  nodes = products + 200 + rng.below(4800)
  largest = 20 + rng.below(180)
  while graph.links.size < nodes {
    first = graph.links.size
    members = 10 + rng.below(largest - 9)
    graph.links.grow_by(members, List<Int>())
    for member in 0..members {
      for earlier in 0..member {
        if shape.links(member, earlier) { graph.join(first + member, first + earlier) }
      }
    }

    for _ in 0..2 + rng.below(members / 5) {
      graph.join(first + rng.below(members), rng.below(products))
    }
  }

  graph
}

// Each product is listed by one or two categories, which are linked to 40 others each.
fn with_categories(seed: Int) -> Graph {
  var rng = random.stream(seed, 0)
  categories = 100 + rng.below(400)
  var graph = Graph.new(categories + 30_000)
  for node in 0..graph.links.size {
    for _ in 0..if node < categories { 20 } else { 1 + Int(rng.chance(0.2)) } {
      graph.join(node, rng.below(categories))
    }
  }

  graph
}

// Surveys 100 graphs, and expects the size to be near the truth and its range to hold.
fn check_sizes(budget: Int, graph_for: fn(Int) -> Graph) {
  var near = 0, held = 0
  for seed in 0..100 {
    graph = graph_for(seed)
    truth = graph.links.size
    starts = draw(8, truth, seed)
    report =
      runs.survey(starts, budget, seed, node => Answer { neighbors: graph.links[node] }).report
    near += Int(is_size_within(report, 2.0, truth))
    held += Int(holds_size(report, truth))
  }

  expect near >= 90 and held >= 85
}

test "whatever the families are like, the size is near the truth and its range holds" {
  set_time_limit(600s)
  shape = each(Shape.all)
  check_sizes(3000, seed => with_families(shape, seed))
}

// It wouldn't do just to ignore well-linked nodes, since here walkers hardly meet anywhere else.
test "so too where well-linked nodes are what holds the graph together" {
  set_time_limit(300s)
  check_sizes(600, seed => with_categories(seed))
}
