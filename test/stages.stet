// Raises a budget by one lookup at a time, at sizes that the tests don't reach. That has to give
// the same results as the last budget does at once, in at most three times as long.
import /tests/helpers/catalogs { related }
import /tests/helpers/graphs
import /tests/helpers/runs { Answer, Outcome, Run }

data Wrong { what: Text }

// Surveys to the end, and then raises the budget by 1, until it's `last`.
fn outcome_from(
  first: Int,
  last: Int,
  starts: [Int],
  neighbors: fn(Int) -> List<Int>,
) -> Outcome<Int> {
  var run = Run<Int>.new(starts, first, 1)
  for budget in first..=last {
    run.survey.set_budget(budget)
    run.finish(node => Answer { neighbors: neighbors(node) })
  }

  run.outcome()
}

fn compare(name: Str, starts: [Int], budget: Int, neighbors: fn(Int) -> List<Int>) {
  // A busy machine may slow one run and not the other, but hardly three times over.
  for _ in 0..3 {
    began = Clock.monotonic()
    expected = outcome_from(budget, budget, starts, neighbors)
    between = Clock.monotonic()
    if not outcome_from(starts.size, budget, starts, neighbors).matches(expected) {
      fail Wrong { what: name }
    }

    (at_once, in_stages) = (between - began, Clock.monotonic() - between)
    Console.print("{name}: {at_once} at once, {in_stages} in stages")
    if in_stages <= at_once * 3 { return }
  }

  fail Wrong { what: "the time for {name}" }
}

// Pages -1 to -50,000 each list the pages next to them.
fn in_chain(page: Int) -> List<Int> { [page + 1, page - 1].filter(next => -50_000 <= next < 0) }

fn main() {
  starts = [10, 3000, 15_500, 28_200, 41_007, 57_313, 76_544, 91_234]
  compare("a huge catalog", starts, 500_000, node => related(node, 200_000_001))
  compare("a whole catalog", starts, 100_003, node => related(node, 100_003))
  compare("a line", [0], 50_000, node => [node - 1, node + 1])

  star = graphs.star(100_000)
  compare("a star", [0], 100_001, node => star.links[node])

  compare("a separate chain", starts[..7] + [-1], 200_000, node => if node < 0 {
    in_chain(node)
  } else {
    related(node, 100_003)
  })

  compare("a chain that hangs from a catalog", [-1] + starts[..3], 60_000, node => {
    if node < 0 {
      return in_chain(node) + if node == -1 { [0] } else { [] }
    }

    related(node, 30_011) + if node == 0 { [-1] } else { [] }
  })
}
