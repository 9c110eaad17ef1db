// Measures how often the ranges hold the truth, and prints README.md's table and its islands.
import graphwalk { Range, Survey }
import random

const surveys = 400

// Its nodes are the positions in `links`.
data Graph { name: Text, links: List<List<Int>> }

fn Graph.new(name: Str, size: Size) -> Graph {
  Graph { name, links: List.filled(size, List<Int>()) }
}

fn Graph.join(edit self, a: Int, b: Int) {
  if a == b or @links[a].has(b) { return }
  @links[a].push(b)
  @links[b].push(a)
}

// Adds a catalog in which each product is linked to the next, and to its double.
fn Graph.join_catalog(edit self, first: Int, size: Int) {
  for product in 0..size {
    for other in [product + 1, 2 * product] { @join(first + product, first + other % size) }
  }
}

fn catalog() -> Graph {
  var graph = Graph.new("Catalog", 100_003)
  graph.join_catalog(0, 100_003)
  graph
}

fn two_catalogs() -> Graph {
  var graph = Graph.new("Two catalogs", 40_018)
  graph.join_catalog(0, 10_007)
  graph.join_catalog(10_007, 30_011)
  graph
}

fn hubs() -> Graph {
  var graph = Graph.new("Hubs", 100_000), rng = random.new(1), ends: List<Int> = [0]
  for node in 1..100_000 {
    for other in Set.of(List.filled_by(3, _ => ends[rng.below(ends.size)])) {
      graph.join(node, other)
      ends.extend([node, other])
    }
  }

  graph
}

fn clusters() -> Graph {
  var graph = Graph.new("Clusters", 100_000), rng = random.new(1)
  for node in 0..100_000 {
    for _ in 0..4 {
      other = if rng.chance(0.01) { rng.below(100_000) } else { node / 200 * 200 + rng.below(200) }
      graph.join(node, other)
    }
  }

  graph
}

fn grid() -> Graph {
  var graph = Graph.new("Grid", 90_000)
  for node in 0..90_000 {
    if node % 300 < 299 { graph.join(node, node + 1) }
    if node + 300 < 90_000 { graph.join(node, node + 300) }
  }

  graph
}

const trait_names: List<Text> = ["every fourth", "first quarter", "last twentieth"]

fn Graph.traits(self, node: Int) -> List<Text> {
  size = @links.size
  has = [node % 4 == 0, node < size / 4, node >= size - size / 20]
  trait_names.filter(name => has[trait_names.find(name) else panic("it's in the list")])
}

// The truth for each trait, then for 1 to 3 links, and then for the mean link count.
fn Graph.truths(self) -> List<F64> {
  traits = List.filled_by(@links.size, node => @traits(node))
  counts = trait_names.map(name => traits.count(names => names.has(name)))
    + [@links.count(links => 1 <= links.size <= 3), @links.sum(links => links.size)]
  counts.map(count => F64(count) / F64(@links.size))
}

// How the starts are chosen: anywhere, all among 200 consecutive nodes, or half in each catalog.
type Placing = at_random | close_together | half_in_each

fn Graph.start(self, placing: Placing, turn: Int, block: Int, edit rng: random.Rng) -> Int {
  match placing {
    :at_random => rng.below(@links.size)
    :close_together => block * 200 + rng.below(200)
    :half_in_each => if turn % 2 == 0 { rng.below(10_007) } else { 10_007 + rng.below(30_011) }
  }
}

// How often a range held, and the width of each.
data Score { held: Int = 0, widths: List<F64> = [] }

fn Score.add(edit self, range: Range, truth: F64, width: F64) {
  @held += Int(range.low <= truth <= range.high)
  @widths.push(width)
}

// It's left out if fewer than a quarter of the surveys gave such a range.
fn Score.cell(self) -> Text {
  if @widths.size < surveys / 4 { return "-" }
  median = @widths.sorted_by(width => width)[@widths.size / 2]
  rate = 100.0 * F64(@held) / F64(@widths.size)
  "{rate.to_fixed(0)} ({median.to_fixed(if median < 1.0 { 3 } else { 1 })})"
}

fn Graph.print_row(self, start_count: Size, budget: Int, placing: Placing = :at_random) {
  truths = @truths()
  var scores = List.filled(truths.size, Score {}), size_score = Score {}
  for seed in 0..surveys {
    var rng = random.new(seed)
    block = rng.below(@links.size / 200)
    starts = List.filled_by(start_count, turn => @start(placing, turn, block, edit rng))
    var survey = Survey<Int>.new(starts, budget)
    while survey.next(n => rng.below(n)) is some(node) {
      survey.answer(node, @links[node], @traits(node))
    }

    ranges = survey.report().ranges else panic("there are no ranges")
    found = trait_names.map(name => ranges.of_trait(name))
      + [ranges.with_links(1, 3), ranges.mean_links()]
    for at, range in found { scores[at].add(range, truths[at], range.high - range.low) }
    if ranges.size is some(size) and size.high is some(high) {
      size_score.add(Range { low: size.low, high }, F64(@links.size), high / size.low)
    }
  }

  how = if placing == :at_random { "" } else { ", {placing.name.replace("_", " ")}" }
  cells = (scores + [size_score]).map(score => score.cell()).join(" | ")
  Console.print("| {@name} | {start_count.with_commas()}{how} | {budget.with_commas()} | {cells} |")
}

// Surveys a catalog and 120 islands of 101 products, none of them linked to another.
fn print_islands(budget: Int) {
  mainland = 50_021
  var graph = Graph.new("Islands", mainland + 120 * 101)
  graph.join_catalog(0, mainland)
  for island in 0..120 { graph.join_catalog(mainland + 101 * island, 101) }

  var truths = 0.0, shares = 0.0, held = 0, not_joined = 0
  for seed in 0..surveys {
    var rng = random.new(seed)
    starts = List.filled_by(40, _ => rng.below(graph.links.size))
    var survey = Survey<Int>.new(starts, budget)
    while survey.next(n => rng.below(n)) is some(node) {
      survey.answer(node, graph.links[node], if node < mainland { [] } else { ["island"] })
    }

    reached =
      Set.of(starts.filter(start => start >= mainland).map(start => (start - mainland) / 101))
    truth = F64(101 * reached.size) / F64(101 * reached.size + mainland)
    report = survey.report()
    ranges = report.ranges else panic("there are no ranges")
    range = ranges.of_trait("island")
    truths += truth / F64(surveys)
    shares += ranges.estimates.of_trait("island") / F64(surveys)
    held += Int(range.low <= truth <= range.high)
    not_joined += Int(report.cautions.has(:not_joined))
  }

  Console.print(
    "Islands, {budget.with_commas()} lookups: {shares.to_fixed(3)} for {truths.to_fixed(3)}"
  )
  Console.print("  of {surveys}, {held} held and {not_joined} weren't joined")
}

fn main() {
  for graph in [catalog(), hubs(), clusters()] {
    for (start_count, budget) in [(4, 1000), (4, 10_000), (8, 1000), (8, 10_000), (2000, 25_000)] {
      graph.print_row(start_count, budget)
    }
  }

  two_catalogs().print_row(8, 8000, :half_in_each)
  for start_count in [4, 8] { grid().print_row(start_count, 1000) }
  for graph in [clusters(), grid()] { graph.print_row(8, 1000, :close_together) }
  for budget in [8000, 16_000] { print_islands(budget) }
}
