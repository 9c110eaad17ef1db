// Raises a budget by one lookup at a time, at sizes that the tests don't reach, and prints how long
// each survey took.
import graphwalk { Report, Survey }
import random

data Wrong { what: Text }

// Surveys to the end, and then raises the budget by 1, until it's `last`.
fn report_from(
  first: Int,
  last: Int,
  starts: [Int],
  neighbors: fn(Int) -> List<Int>,
) -> Report<Int> {
  var survey = Survey<Int>.new(starts, first), rng = random.new(1)
  for budget in first..=last {
    survey.set_budget(budget)
    while survey.next(n => rng.below(n)) is some(node) { survey.answer(node, neighbors(node)) }
  }

  survey.report()
}

fn compare(name: Str, starts: [Int], budget: Int, neighbors: fn(Int) -> List<Int>) {
  began = Clock.monotonic()
  at_once = report_from(budget, budget, starts, neighbors)
  between = Clock.monotonic()
  if report_from(starts.size, budget, starts, neighbors) != at_once { fail Wrong { what: name } }
  Console.print("{name}: {between - began} at once, {Clock.monotonic() - between} in stages")
}

fn related(product: Int, count: Int) -> List<Int> {
  [product + 1, product - 1, 2 * product, product * (count + 1) / 2].map(n => n.floor_mod(count))
}

fn main() {
  starts = [10, 3000, 15_500, 28_200, 41_007, 57_313, 76_544, 91_234]
  compare("a huge catalog", starts, 500_000, node => related(node, 200_000_001))
  compare("a whole catalog", starts, 100_003, node => related(node, 100_003))
  compare("a line", [0], 50_000, node => [node - 1, node + 1])
  compare("a star", [0], 100_001, node => if node == 0 {
    List.filled_by(100_000, i => i + 1)
  } else {
    [0]
  })
}
