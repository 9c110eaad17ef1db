// Runs the loop of README.md's staged example, which programs will copy.
import graphwalk { Range, Survey }
import random
import ./helpers/catalogs { draw }
import ./helpers/graphs { Graph }
import ./helpers/results { holds, ranges_in }

const ceiling = 8000

fn in_stages(
  graph: Graph,
  is_on_sale: fn(Int) -> Bool,
  first_budget: Int,
  seed: Int,
) -> Survey<Int> {
  var rng = random.new(seed)
  var survey = Survey<Int>.new(draw(8, graph.links.size, seed), first_budget)
  loop {
    while survey.next(n => rng.below(n)) is some(id) {
      survey.answer(id, graph.links[id], traits: if is_on_sale(id) { ["on sale"] } else { [] })
    }

    report = survey.report()
    on_sale = report.ranges?.of_trait("on sale")
    is_narrow = on_sale is some(range) and range.high - range.low <= 0.05

    // Under a caution, a range may be narrow only because the walkers haven't yet met the trait.
    if (is_narrow and report.cautions.is_empty()) or survey.budget >= ceiling { break }
    survey.set_budget(min(2 * survey.budget, ceiling))
  }

  survey
}

const readme: [u8] = embed "../README.md"
const this_file: [u8] = embed "example.tests"

// The lines of a file's first loop, apart from the one that answers a request.
fn loop_in(file: [u8]) -> List<Text> {
  text = file.utf8() else panic("it isn't text")
  rest = text.cut_text("\n  loop \{\n").1 else panic("it has no loop")
  rest.cut_text("\n  }\n").0
    .lines()
    .filter(line => not line.contains("survey.answer"))
    .map(line => copy line)
}

test "the loop that's tested here is README.md's" { expect loop_in(this_file) == loop_in(readme) }

fn last_range(survey: Survey<Int>) -> Range { ranges_in(survey.report()).of_trait("on sale") }

test "the example doesn't stop early at a wrong range for a trait that keeps to a few clusters" {
  set_time_limit(600s)
  graph = graphs.tight_clusters()
  var held = 0
  for seed in 0..400 {
    survey = in_stages(graph, id => id >= 95_000, 500, seed)
    expect survey.budget == ceiling or survey.report().cautions == []
    held += Int(holds(last_range(survey), 0.05))
  }

  expect held >= 320
}

// The trait's extent and place are drawn, and so is how far apart its nodes are.
test "whatever the trait, the example's last range holds about as often as with no stages" {
  set_time_limit(600s)
  graph = match each(0..3) {
    0 => graphs.catalog(100_003)
    1 => graphs.with_hubs(100_000, 1)
    else => graphs.tight_clusters()
  }

  var staged = 0, at_once = 0
  for seed in 0..100 {
    var rng = random.stream(seed, 0)
    (first, extent, gap) = (rng.below(90_000), 1000 + rng.below(9000), 1 + rng.below(2))
    on_sale = Set.of(List.filled_by(extent / gap, i => first + gap * i))
    truth = F64(on_sale.size) / F64(graph.links.size)
    staged += Int(holds(last_range(in_stages(graph, id => on_sale.has(id), 500, seed)), truth))
    at_once += Int(holds(last_range(in_stages(graph, id => on_sale.has(id), ceiling, seed)), truth))
  }

  expect staged >= at_once - 5
}
