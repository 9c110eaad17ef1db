// Surveys a graph with 100 seeds, to see how often its ranges hold the truth.
import graphwalk { Range, Report }
import ./catalogs { draw }
import ./checks { check_ranges }
import ./results { holds, holds_size }
import ./runs { Answer }

pub const seeds = 100

// A 95% range holds for fewer of the seeds than this only by very bad luck.
const fewest_held = 85

pub fn with_traits(product: Int, take neighbors: List<Int>) -> Answer<Int> {
  var traits: List<Text> = ["product"]
  if product % 4 == 0 { traits.push("on sale") }
  if product < 25_000 { traits.push("garden") }
  Answer { neighbors, traits }
}

// Reports on surveys of `count` products, from starts that are drawn at random.
pub fn reports(
  count: Int,
  start_count: Size,
  budget: Int,
  links: fn(Int) -> List<Int>,
) -> List<Report<Int>> {
  List.filled_by(seeds, seed => {
    starts = draw(start_count, count, seed)
    report = runs.survey(starts, budget, seed, node => with_traits(node, links(node))).report
    check_ranges(report)
    report
  })
}

pub fn mostly_hold(ranges: [Range], truth: F64) -> Bool {
  ranges.count(range => holds(range, truth)) >= fewest_held
}

pub fn sizes_mostly_hold(surveyed: [Report<Int>], truth: Int) -> Bool {
  surveyed.count(report => holds_size(report, truth)) >= fewest_held
}
