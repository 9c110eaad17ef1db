// Changes a survey's budget, and compares it with one that had that budget from the outset.
import graphwalk { AlreadySpent, Options, Problem, Report, Survey }
import random
import ./helpers/catalogs { related }
import ./helpers/graphs { Graph, SmallNode, Strand }

type World = catalog(Int) | line | stored(Graph)

fn World.links(self, product: Int) -> List<Int> {
  match self {
    :catalog(count) => related(product, count)
    :line => [product - 1, product + 1]
    :stored(graph) => graph.links[product]
  }
}

// A survey, with all that it has asked of its caller.
type Run {
  world: World,
  survey: Survey<Int>,
  rng: random.Rng,
  asked: List<Int> = [],
  draws: Int = 0,
}

fn Run.new(
  world: World,
  starts: [Int],
  budget: Int,
  seed: Int,
  options: Options = Options {},
) -> Run {
  Run { world, survey: Survey<Int>.new(starts, budget, options), rng: random.new(seed) }
}

fn large(budget: Int, seed: Int) -> Run {
  starts = [10, 3000, 15_500, 28_200, 41_007, 57_313, 76_544, 91_234]
  Run.new(:catalog(100_003), starts, budget, seed)
}

fn small(budget: Int, seed: Int) -> Run { Run.new(:catalog(101), [1, 2, 50], budget, seed) }

fn line(budget: Int, seed: Int) -> Run {
  Run.new(:line, [0], budget, seed, Options { steps_per_lookup: 1 })
}

// Returns whether there was a request.
fn Run.ask(edit self) -> Bool {
  node = @survey.next(n => {
    @draws += 1
    @rng.below(n)
  }) else return false

  @asked.push(node)
  true
}

fn Run.answer(edit self) {
  node = @asked.last() else panic("nothing was requested")
  @survey.answer(node, @world.links(node), if node % 4 == 0 { ["on sale"] } else { [] })
}

// Answers requests until there have been `total` in all, or the survey ends.
fn Run.advance_to(edit self, total: Int) {
  while @asked.size < total and @ask() { @answer() }
}

fn Run.finish(edit self) { @advance_to(Int.max_value()) }

fn check_match(run: Run, take from_outset: Run) {
  from_outset.finish()
  expect run.asked == from_outset.asked and run.survey.ending == from_outset.survey.ending
  expect run.survey.report() == from_outset.survey.report()
}

test "a survey whose budget was spent goes on with a higher one" {
  set_time_limit(120s)
  seed = each(0..10)
  var run = large(1000, seed)
  run.finish()
  before = run.survey.report()
  expect run.survey.ending == :budget_spent and before.size == :withheld

  run.survey.set_budget(10_000)
  expect run.survey.budget == 10_000 and run.survey.ending is none
  expect run.survey.lookups() == 1000 and run.survey.report() == before

  run.finish()
  expect run.asked.size == 10_000 and run.survey.ending == :budget_spent
  expect run.survey.report().size is :estimated(_)
  check_match(run, large(10_000, seed))
}

test "a budget can be lowered midway, and setting it again changes nothing" {
  seed = each(0..10)
  var run = large(10_000, seed)
  run.advance_to(500)
  run.survey.set_budget(2000)
  run.finish()
  expect run.asked.size == 2000 and run.survey.ending == :budget_spent
  check_match(run, large(2000, seed))

  before = run.survey.report()
  run.survey.set_budget(2000)
  expect run.survey.ending == :budget_spent and run.survey.report() == before
}

test "a request that awaits its answer still does" {
  seed = each(0..10)
  var run = large(1000, seed)
  run.advance_to(999)
  expect run.ask()
  run.survey.set_budget(1200)
  expect run.survey.pending() == run.asked[999]

  run.answer()
  run.finish()
  expect run.asked.size == 1200
  check_match(run, large(1200, seed))
}

test "each raise by one gives one request" {
  set_time_limit(120s)
  seed = each(0..10)
  var run = large(8, seed)
  run.finish()
  for budget in 9..=1000 {
    run.survey.set_budget(budget)
    run.finish()
    expect run.asked.size == budget and run.survey.ending == :budget_spent
  }

  check_match(run, large(1000, seed))
}

test "the limit on steps follows the budget, and so does its caution" {
  seed = each(0..10)
  var run = line(1000, seed)
  run.finish()
  expect run.survey.ending == :step_limit and run.draws == 1000
  expect run.survey.report().cautions == [:few_starts, :step_limit]

  run.survey.set_budget(3000)
  expect run.survey.ending is none and run.survey.report().cautions == [:few_starts]

  run.finish()
  expect run.survey.ending == :step_limit and run.draws == 3000
  expect run.survey.report().cautions == [:few_starts, :step_limit]
  check_match(run, line(3000, seed))
}

test "an unlimited budget explores a small catalog, which then stays explored" {
  var run = small(3, each(0..10))
  run.finish()
  expect run.survey.ending == :budget_spent and run.survey.report().shares is none

  run.survey.set_budget(Int.max_value())
  run.finish()
  report = run.survey.report()
  expect run.survey.ending == :explored and run.survey.lookups() == 101
  expect report.size == :exact(101) and report.shares?.of_trait("on sale") == 26.0 / 101.0

  for budget in [500, 101] {
    run.survey.set_budget(budget)
    expect run.survey.budget == budget and run.survey.ending == :explored
    expect run.survey.report() == report and not run.ask()
  }
}

test "a budget that's too small for the starts is refused" {
  seed = each(0..10)
  var run = small(10, seed)
  run.advance_to(each(0, 6))
  for budget in [2, 0, -1, Int.min_value()] {
    expect run.survey.set_budget(budget) fails Problem.budget_too_small(3)
    expect run.survey.budget == 10
  }

  run.finish()
  check_match(run, small(10, seed))
}

test "a budget has to cover the lookups so far, including one that's awaited" {
  seed = each(0..10)
  var run = large(1000, seed)
  run.advance_to(99)
  expect run.ask()
  for budget in [8, 99] {
    expect run.survey.set_budget(budget) fails AlreadySpent { lookups: 100 }
    expect run.survey.budget == 1000
  }

  run.survey.set_budget(100)
  run.answer()
  expect not run.ask()
  check_match(run, large(100, seed))
}

expect "{AlreadySpent { lookups: 7 }}"
  == "the budget must be at least 7, to cover the lookups so far"

test "a survey that's left no steps stays ended, for the first reason that's true" {
  seed = each(0..10)
  var run = line(1000, seed)
  run.finish()
  run.survey.set_budget(run.asked.size)
  expect run.survey.ending == :budget_spent and run.survey.report().cautions == [:few_starts]

  for budget in [500, 999, 1000] {
    run.survey.set_budget(budget)
    expect run.survey.ending == :step_limit and not run.ask() and run.draws == 1000
  }

  check_match(run, line(1000, seed))
}

test "an awaited answer finishes its step, though the limit has been lowered under it" {
  seed = each(0..10)
  var run = line(3000, seed)
  run.advance_to(15)
  expect run.ask() and run.draws > 17
  draws = run.draws
  run.survey.set_budget(17)
  run.answer()
  expect not run.ask() and run.survey.ending == :step_limit and run.draws == draws

  run.survey.set_budget(3000)
  run.finish()
  check_match(run, line(3000, seed))
}

// The walkers in the small part retire once it's explored, and every later step depends on when.
test "stopping for a new budget doesn't change when an explored part's walkers retire" {
  seed = each(0..10)
  world = World.stored(graphs.side_by_side(graphs.with_hubs(20, 1), graphs.with_hubs(500, 1)))
  var run = Run.new(world, [19, 519], each(10, 30, 60, 90), seed)
  run.finish()
  run.survey.set_budget(300)
  run.finish()
  check_match(run, Run.new(world, [19, 519], 300, seed))
}

// Sets a budget, and checks that nothing changes that shouldn't.
fn Run.try_budget(edit self, budget: Int, start_count: Int, steps_per_lookup: Int) {
  before = @survey.report()
  (old_budget, ending, pending) = (@survey.budget, @survey.ending, @survey.pending())
  if budget < max(start_count, @asked.size) {
    expect @survey.set_budget(budget) fails _
    expect @survey.budget == old_budget and @survey.ending == ending
  } else {
    @survey.set_budget(budget)
    expect @survey.budget == budget
    if ending is none or ending == :explored or budget == old_budget {
      expect @survey.ending == ending
    } else if budget == @asked.size {
      expect @survey.ending == :budget_spent
    } else if @draws >= budget * steps_per_lookup {
      expect @survey.ending == :step_limit
    } else {
      expect @survey.ending is none
    }
  }

  after = @survey.report()
  expect @survey.pending() == pending and @survey.lookups() == @asked.size
  expect Report { ..after, cautions: before.cautions } == before
  expect after.cautions.filter(caution => caution != :step_limit)
    == before.cautions.filter(caution => caution != :step_limit)
  expect after.cautions.has(:step_limit) == (@survey.ending == :step_limit)
}

type SmallBudget = Int where -1 <= it <= 12
type FewSteps = Int where 1 <= it <= 3

// Each call is a request or an answer, whichever is due. The budget is set after them.
data Stage { calls: SmallNode, budget: SmallBudget }

type Stages = List<Stage> where it.size <= 12
type FewStrands = List<Strand> where it.size <= 12

test "any changes of budget lose nothing, and match the last budget given at the outset" (
  strands: FewStrands,
  stages: Stages,
  steps_per_lookup: FewSteps,
  seed: Int,
) {
  world = World.stored(graphs.tangle(strands))
  options = Options { steps_per_lookup, min_walkers: 2, min_repeats: 1 }
  var run = Run.new(world, [0, 1], 3, seed, options)
  for stage in stages {
    most_draws = max(run.draws, run.survey.budget * steps_per_lookup)
    for _ in 0..stage.calls {
      if run.survey.pending() is none { _ = run.ask() } else { run.answer() }
    }

    expect run.asked.size <= run.survey.budget and run.draws <= most_draws
    run.try_budget(stage.budget, 2, steps_per_lookup)
  }

  // Steps can't be taken back, so the last budget has to allow those so far.
  last = max(run.survey.budget, run.draws.ceil_div(steps_per_lookup))
  run.survey.set_budget(last)
  if run.survey.pending() is not none { run.answer() }
  run.finish()
  check_match(run, Run.new(world, [0, 1], last, seed, options))
}
