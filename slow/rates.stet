// Measures how often the ranges hold the truth, and prints RATES.md's table and its separate parts.
import graphwalk { Range, Report }
import random
import /tests/helpers/archipelagos
import /tests/helpers/graphs { Graph }
import /tests/helpers/results { holds, median, ranges_in, shares_in, size_range_in }
import /tests/helpers/runs { Answer, Run }

const surveys = 400

// The walk goes on with the random numbers that drew the starts.
fn report_on(
  starts: [Int],
  budget: Int,
  rng: random.Rng,
  look_up: fn(Int) -> Answer<Int>,
) -> Report<Int> {
  var run = Run<Int>.with_numbers(starts, budget, :seeded(rng))
  run.finish(look_up)
  run.survey.report()
}

const trait_names: List<Text> = ["every fourth", "first quarter", "last twentieth"]

fn traits_of(node: Int, size: Int) -> List<Text> {
  has = [node % 4 == 0, node < size / 4, node >= size - size / 20]
  trait_names.filter(name => has[trait_names.find(name) else panic("it's in the list")])
}

// The truth for each trait, then for 1 to 3 links, and then for the mean link count.
fn truths_of(graph: Graph) -> List<F64> {
  size = graph.links.size
  traits = List.filled_by(size, node => traits_of(node, size))
  links = List.filled_by(size, node => Set.of(graph.links[node]).count(other => other != node))
  counts = trait_names.map(name => traits.count(names => names.has(name)))
    + [links.count(count => 1 <= count <= 3), links.sum()]
  counts.map(count => F64(count) / F64(size))
}

// How the starts are chosen: anywhere, all among 200 consecutive nodes, or half in each catalog.
type Placing = at_random | close_together | half_in_each

fn Placing.start(self, size: Int, turn: Int, block: Int, edit rng: random.Rng) -> Int {
  match self {
    :at_random => rng.below(size)
    :close_together => block * 200 + rng.below(200)
    :half_in_each => if turn % 2 == 0 { rng.below(10_007) } else { 10_007 + rng.below(30_011) }
  }
}

// How often a range held, and the width of each.
data Score { held: Int = 0, widths: List<F64> = [] }

fn Score.add(edit self, range: Range, truth: F64, width: F64) {
  @held += Int(holds(range, truth))
  @widths.push(width)
}

// It's left out if fewer than a quarter of the surveys gave such a range.
fn Score.cell(self) -> Text {
  if @widths.size < surveys / 4 { return "-" }
  width = median(@widths)
  rate = 100.0 * F64(@held) / F64(@widths.size)
  "{rate.to_fixed(0)} ({width.to_fixed(if width < 1.0 { 3 } else { 1 })})"
}

fn print_row(
  name: Str,
  graph: Graph,
  start_count: Size,
  budget: Int,
  placing: Placing = :at_random,
) {
  size = graph.links.size
  truths = truths_of(graph)
  var scores = List.filled(truths.size, Score {}), size_score = Score {}
  for seed in 0..surveys {
    var rng = random.new(seed)
    block = rng.below(size / 200)
    starts = List.filled_by(start_count, turn => placing.start(size, turn, block, edit rng))
    report = report_on(starts, budget, rng, node => {
      Answer { neighbors: graph.links[node], traits: traits_of(node, size) }
    })

    ranges = ranges_in(report)
    found = trait_names.map(trait_name => ranges.of_trait(trait_name))
      + [ranges.with_links(1, 3), ranges.mean_links()]
    for at, range in found { scores[at].add(range, truths[at], range.high - range.low) }
    if size_range_in(report) is some(range) {
      size_score.add(range, F64(size), range.high / range.low)
    }
  }

  how = if placing == :at_random { "" } else { ", {placing.name.replace("_", " ")}" }
  cells = (scores + [size_score]).map(score => score.cell()).join(" | ")
  Console.print("| {name} | {start_count.with_commas()}{how} | {budget.with_commas()} | {cells} |")
}

// Surveys a catalog and 120 islands of 101 products, none of them linked to another.
fn print_islands(budget: Int) {
  archipelago = archipelagos.with_islands(50_021, islands: 120, island_size: 101)
  var truths = 0.0, shares = 0.0, held = 0, not_joined = 0
  for seed in 0..surveys {
    var rng = random.new(seed)
    starts = List.filled_by(40, _ => rng.below(archipelago.node_count()))
    report = report_on(starts, budget, rng, node => archipelago.look_up(node))
    truth = archipelago.other_share(starts)
    truths += truth / F64(surveys)
    shares += shares_in(report).of_trait("other") / F64(surveys)
    held += Int(holds(ranges_in(report).of_trait("other"), truth))
    not_joined += Int(report.cautions.has(:not_joined))
  }

  Console.print(
    "Islands, {budget.with_commas()} lookups: {shares.to_fixed(3)} for {truths.to_fixed(3)}"
  )
  Console.print("  of {surveys}, {held} held and {not_joined} weren't joined")
}

fn print_rows(name: Str, graph: Graph) {
  for (start_count, budget) in [(4, 1000), (4, 10_000), (8, 1000), (8, 10_000), (2000, 25_000)] {
    print_row(name, graph, start_count, budget)
  }
}

fn main() {
  clusters = graphs.tight_clusters()
  grid = graphs.grid(300)
  two_catalogs = graphs.side_by_side(graphs.catalog(10_007), graphs.catalog(30_011))

  print_rows("Catalog", graphs.catalog(100_003))
  print_rows("Hubs", graphs.with_hubs(100_000, 1))
  print_rows("Clusters", clusters)
  print_row("Two catalogs", two_catalogs, 8, 8000, :half_in_each)
  for start_count in [4, 8] { print_row("Grid", grid, start_count, 1000) }
  print_row("Clusters", clusters, 8, 1000, :close_together)
  print_row("Grid", grid, 8, 1000, :close_together)
  for budget in [8000, 16_000] { print_islands(budget) }
}
