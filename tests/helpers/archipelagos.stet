// Catalogs that aren't linked to each other. The first one's products have the trait "first", and
// the rest have "other".
import graphwalk { Options, Report }
import ./catalogs { draw, related }
import ./runs { Answer }

// The catalogs are numbered one after another, and `firsts` has the first node of each.
pub type Archipelago { sizes: List<Int>, firsts: List<Int> }

pub fn Archipelago.new(take sizes: List<Int>) -> Archipelago {
  firsts = List.filled_by(sizes.size, at => sizes[..at].sum())
  Archipelago { sizes, firsts }
}

// A mainland, followed by `islands` catalogs of one size.
pub fn with_islands(mainland: Int, islands: Size, island_size: Int) -> Archipelago {
  Archipelago.new([mainland] + List.filled(islands, island_size))
}

pub fn Archipelago.node_count(self) -> Int { @sizes.sum() }

fn Archipelago.catalog_of(self, node: Int) -> Int {
  @firsts.partition_point(first => first <= node) - 1
}

pub fn Archipelago.look_up(self, node: Int) -> Answer<Int> {
  at = @catalog_of(node)
  Answer {
    neighbors: related(node - @firsts[at], @sizes[at]).map(link => @firsts[at] + link),
    traits: [if at == 0 { "first" } else { "other" }],
  }
}

// The true share of "other" among the nodes that can be reached from these starts.
pub fn Archipelago.other_share(self, starts: [Int]) -> F64 {
  reached = Set.of(starts.map(start => @catalog_of(start))).keys()
  F64(reached.filter(at => at > 0).sum(at => @sizes[at])) / F64(reached.sum(at => @sizes[at]))
}

// Each part is a catalog's size, and the number of starts that are drawn in it.
pub fn survey_apart(
  parts: [(Int, Int)],
  budget: Int,
  seed: Int,
  options: Options = Options {},
) -> Report<Int> {
  archipelago = Archipelago.new(parts.map(((size, _)) => size))
  var starts = List<Int>()
  for at, (size, start_count) in parts {
    starts.extend(draw(start_count, size, seed).map(start => archipelago.firsts[at] + start))
  }

  runs.survey(starts, budget, seed, node => archipelago.look_up(node), options).report
}
