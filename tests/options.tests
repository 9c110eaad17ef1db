// Each option has the default and the effect that README.md gives.
import graphwalk { Options, WalkerCount }
import ./helpers/graphs
import ./helpers/runs { Answer, Run }

// Every start has one link, so the first step has one choice for each walker.
fn walker_count(starts: [Int], options: Options = Options {}) -> Int {
  var run = Run<Int>.with_numbers(starts, 10, :zeros, options), choices = 0
  expect run.advance_to(Set.of(starts).size, _ => Answer { neighbors: [-1] })
  _ = run.survey.next(n => {
    choices = n
    0
  })

  choices
}

test "the options' defaults are those in README.md" {
  expect Options {} == Options { min_walkers: 8, min_repeats: 30, steps_per_lookup: 100 }
}

test "by default there are at least 8 walkers, shared equally among the different starts" {
  expect walker_count([0]) == 8
  expect walker_count([0, 1, 2, 0]) == 9
}

test "the caller can ask for fewer walkers, or for more" {
  min_walkers = each(2, 50)
  expect walker_count([0], Options { min_walkers }) == min_walkers
}

test "by default, trapped walkers get 100 steps for each lookup in the budget" {
  graph = graphs.path(10)
  var run = Run<Int>.with_numbers([0], 7, :zeros)
  run.finish(node => graph.look_up(node))
  expect run.survey.ending == :step_limit and run.draws == 700
}

test "min_walkers goes from 2 to 1,000,000" {
  expect WalkerCount.of(each(2, 1_000_000)) is not none
  expect WalkerCount.of(each(1, 1_000_001, Int.max_value())) is none
}

test "a million walkers can survey two nodes" {
  set_time_limit(120s)
  outcome = graphs.path(2).survey([0], 5, each(0..20), Options { min_walkers: 1_000_000 })
  expect outcome.report.size == :exact(2)
}

test "any options that their types allow can survey a graph" (options: Options, seed: Int) {
  set_time_limit(120s)
  outcome = graphs.path(4).survey([0, 1, 2], 4, seed, options)
  expect outcome.ending is not none and outcome.report.shares is not none
}
