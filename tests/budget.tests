// Changes a survey's budget, and compares it with one that had that budget from the outset.
import graphwalk { AlreadySpent, Options, Problem, Report }
import ./helpers/catalogs { product, sale }
import ./helpers/graphs { SmallNode, Strand }
import ./helpers/runs { Answer, Run }

// Three graphs, and a new survey of each.
fn large(node: Int) -> Answer<Int> { product(node, 100_003) }
fn small(node: Int) -> Answer<Int> { product(node, 101) }

fn line(node: Int) -> Answer<Int> {
  Answer { neighbors: [node - 1, node + 1], traits: sale(node) }
}

fn on_large(budget: Int, seed: Int) -> Run<Int> {
  Run<Int>.new([10, 3000, 15_500, 28_200, 41_007, 57_313, 76_544, 91_234], budget, seed)
}

fn on_small(budget: Int, seed: Int) -> Run<Int> { Run<Int>.new([1, 2, 50], budget, seed) }

fn on_line(budget: Int, seed: Int) -> Run<Int> {
  Run<Int>.new([0], budget, seed, Options { steps_per_lookup: 1 })
}

fn check_match(run: Run<Int>, take from_outset: Run<Int>, look_up: fn(Int) -> Answer<Int>) {
  from_outset.finish(look_up)
  expect run.outcome().matches(from_outset.outcome())
}

test "a survey whose budget was spent goes on with a higher one" {
  set_time_limit(120s)
  seed = each(0..10)
  var run = on_large(1000, seed)
  run.finish(large)
  before = run.survey.report()
  expect run.survey.ending == :budget_spent and before.size == :withheld

  run.survey.set_budget(10_000)
  expect run.survey.budget == 10_000 and run.survey.ending is none
  expect run.survey.lookups() == 1000 and run.survey.report() == before

  run.finish(large)
  expect run.asked.size == 10_000 and run.survey.ending == :budget_spent
  expect run.survey.report().size is :estimated(_)
  check_match(run, on_large(10_000, seed), large)
}

test "a budget can be lowered midway, and setting it again changes nothing" {
  seed = each(0..10)
  var run = on_large(10_000, seed)
  expect run.advance_to(500, large)
  run.survey.set_budget(2000)
  run.finish(large)
  expect run.asked.size == 2000 and run.survey.ending == :budget_spent
  check_match(run, on_large(2000, seed), large)

  before = run.survey.report()
  run.survey.set_budget(2000)
  expect run.survey.ending == :budget_spent and run.survey.report() == before
}

test "a request that awaits its answer still does" {
  seed = each(0..10)
  var run = on_large(1000, seed)
  expect run.advance_to(999, large)
  expect run.ask() is not none
  run.survey.set_budget(1200)
  expect run.survey.pending() == run.asked[999]

  run.answer(large)
  run.finish(large)
  expect run.asked.size == 1200
  check_match(run, on_large(1200, seed), large)
}

test "each raise by one gives one request" {
  set_time_limit(120s)
  seed = each(0..10)
  var run = on_large(8, seed)
  run.finish(large)
  for budget in 9..=1000 {
    run.survey.set_budget(budget)
    run.finish(large)
    expect run.asked.size == budget and run.survey.ending == :budget_spent
  }

  check_match(run, on_large(1000, seed), large)
}

test "the limit on steps follows the budget, and so does its caution" {
  seed = each(0..10)
  var run = on_line(1000, seed)
  run.finish(line)
  expect run.survey.ending == :step_limit and run.draws == 1000
  expect run.survey.report().cautions == [:few_starts, :step_limit]

  run.survey.set_budget(3000)
  expect run.survey.ending is none and run.survey.report().cautions == [:few_starts]

  run.finish(line)
  expect run.survey.ending == :step_limit and run.draws == 3000
  expect run.survey.report().cautions == [:few_starts, :step_limit]
  check_match(run, on_line(3000, seed), line)
}

test "an unlimited budget explores a small catalog, which then stays explored" {
  var run = on_small(3, each(0..10))
  run.finish(small)
  expect run.survey.ending == :budget_spent and run.survey.report().shares is none

  run.survey.set_budget(Int.max_value())
  run.finish(small)
  report = run.survey.report()
  expect run.survey.ending == :explored and run.survey.lookups() == 101
  expect report.size == :exact(101) and report.shares?.of_trait("on sale") == 26.0 / 101.0

  for budget in [500, 101] {
    run.survey.set_budget(budget)
    expect run.survey.budget == budget and run.survey.ending == :explored
    expect run.survey.report() == report and run.ask() is none
  }
}

test "a budget that's too small for the starts is refused" {
  seed = each(0..10)
  var run = on_small(10, seed)
  expect run.advance_to(each(0, 6), small)
  for budget in [2, 0, -1, Int.min_value()] {
    expect run.survey.set_budget(budget) fails Problem.budget_too_small(3)
    expect run.survey.budget == 10
  }

  run.finish(small)
  check_match(run, on_small(10, seed), small)
}

test "a budget has to cover the lookups so far, including one that's awaited" {
  seed = each(0..10)
  var run = on_large(1000, seed)
  expect run.advance_to(99, large)
  expect run.ask() is not none
  for budget in [8, 99] {
    expect run.survey.set_budget(budget) fails AlreadySpent { lookups: 100 }
    expect run.survey.budget == 1000
  }

  run.survey.set_budget(100)
  run.answer(large)
  expect run.ask() is none
  check_match(run, on_large(100, seed), large)
}

expect "{AlreadySpent { lookups: 7 }}"
  == "the budget must be at least 7, to cover the lookups so far"

test "a survey that's left no steps stays ended, for the first reason that's true" {
  seed = each(0..10)
  var run = on_line(1000, seed)
  run.finish(line)
  run.survey.set_budget(run.asked.size)
  expect run.survey.ending == :budget_spent and run.survey.report().cautions == [:few_starts]

  for budget in [500, 999, 1000] {
    run.survey.set_budget(budget)
    expect run.survey.ending == :step_limit and run.ask() is none and run.draws == 1000
  }

  check_match(run, on_line(1000, seed), line)
}

test "an awaited answer finishes its step, though the limit has been lowered under it" {
  seed = each(0..10)
  var run = on_line(3000, seed)
  expect run.advance_to(15, line)
  expect run.ask() is not none and run.draws > 17
  draws = run.draws
  run.survey.set_budget(17)
  run.answer(line)
  expect run.ask() is none and run.survey.ending == :step_limit and run.draws == draws

  run.survey.set_budget(3000)
  run.finish(line)
  check_match(run, on_line(3000, seed), line)
}

// The walkers in the small part retire once it's explored, and every later step depends on when.
test "stopping for a new budget doesn't change when an explored part's walkers retire" {
  seed = each(0..10)
  graph = graphs.side_by_side(graphs.with_hubs(20, 1), graphs.with_hubs(500, 1))
  var run = Run<Int>.new([19, 519], each(10, 30, 60, 90), seed)
  run.finish(node => graph.look_up(node))
  run.survey.set_budget(300)
  run.finish(node => graph.look_up(node))
  check_match(run, Run<Int>.new([19, 519], 300, seed), node => graph.look_up(node))
}

// Sets a budget, and checks that nothing changes that shouldn't.
fn try_budget(edit run: Run<Int>, budget: Int, start_count: Int, steps_per_lookup: Int) {
  before = run.survey.report()
  (old_budget, ending, pending) = (run.survey.budget, run.survey.ending, run.survey.pending())
  if budget < max(start_count, run.asked.size) {
    expect run.survey.set_budget(budget) fails _
    expect run.survey.budget == old_budget and run.survey.ending == ending
  } else {
    run.survey.set_budget(budget)
    expect run.survey.budget == budget
    if ending is none or ending == :explored or budget == old_budget {
      expect run.survey.ending == ending
    } else if budget == run.asked.size {
      expect run.survey.ending == :budget_spent
    } else if run.draws >= budget * steps_per_lookup {
      expect run.survey.ending == :step_limit
    } else {
      expect run.survey.ending is none
    }
  }

  after = run.survey.report()
  expect run.survey.pending() == pending and run.survey.lookups() == run.asked.size
  expect Report { ..after, cautions: before.cautions } == before
  expect after.cautions.filter(caution => caution != :step_limit)
    == before.cautions.filter(caution => caution != :step_limit)
  expect after.cautions.has(:step_limit) == (run.survey.ending == :step_limit)
}

type SmallBudget = Int where -1 <= it <= 12
type FewSteps = Int where 1 <= it <= 3

// Each call is a request or an answer, whichever is due. The budget is set after them.
data Stage { calls: SmallNode, budget: SmallBudget }

type Stages = List<Stage> where it.size <= 12
type FewStrands = List<Strand> where it.size <= 12

test "any changes of budget lose nothing, and match the last budget given at the outset" (
  strands: FewStrands,
  stages: Stages,
  steps_per_lookup: FewSteps,
  seed: Int,
) {
  graph = graphs.tangle(strands)
  options = Options { steps_per_lookup, min_walkers: 2, min_repeats: 1 }
  var run = Run<Int>.new([0, 1], 3, seed, options)
  for stage in stages {
    most_draws = max(run.draws, run.survey.budget * steps_per_lookup)
    for _ in 0..stage.calls {
      if run.survey.pending() is none {
        _ = run.ask()
      } else {
        run.answer(node => graph.look_up(node))
      }
    }

    expect run.asked.size <= run.survey.budget and run.draws <= most_draws
    try_budget(edit run, stage.budget, 2, steps_per_lookup)
  }

  // Steps can't be taken back, so the last budget has to allow those so far.
  last = max(run.survey.budget, run.draws.ceil_div(steps_per_lookup))
  run.survey.set_budget(last)
  if run.survey.pending() is not none { run.answer(node => graph.look_up(node)) }
  run.finish(node => graph.look_up(node))
  check_match(run, Run<Int>.new([0, 1], last, seed, options), node => graph.look_up(node))
}
