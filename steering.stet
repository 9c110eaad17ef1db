// Takes a survey's steps until one needs a lookup, and decides when it has to end.
part of graphwalk

fn Survey.next_request(edit self, random_below: fn(Int) -> Int) -> Request<Node>? fails Problem {
  require @request is none
  claim (succeeds and result is none) == (@ending is not none)
  claim if old @ending is not none { @ending == old @ending }
  claim if succeeds { @ending == @true_ending() }

  if @lookups() < @starts.size {
    return Request { node: @starts.key_at(@lookups()), walker: none }
  }

  loop {
    decreases @step_limit() - @walk.steps

    @ending = @reason_to_end()
    if @ending is not none { return none }

    choices = @walk.choices()
    choice = random_below(choices)
    if not 0 <= choice < choices { fail :bad_random_number(choice) }

    move = @walk.move(@chart, choice) else {
      @walk.wake(@chart, choice)
      continue
    }

    target = @chart.listings.position(move.target)
      else return Request { node: move.target, walker: move.walker }

    @walk.step(@chart, move.walker, target)
  }
}

// A survey ends as explored when no walker is left, and it takes a sweep to retire them. But sweeps
// are costly and rare, so the graph may have been explored since the last one. That only matters
// at a limit, which mustn't be given as the reason then. There the search, which is cheap, says
// whether a last sweep is called for.
fn Survey.reason_to_end(edit self) -> Ending? {
  require @chart.listings.size >= @starts.size, @request is none
  claim if result is none {
    @walk.choices() > 0 and @lookups() < @budget and @walk.steps < @step_limit()
  } else {
    result == @true_ending()
  }

  // A stop at a limit doesn't read the whole chart, or many small stages would take quadratic time.
  claim if @walk.steps < old @next_sweep and result != :explored { Chart<Node>.pieces never called }

  // A sweep reads the whole chart, so the gaps between sweeps double.
  if @walk.steps >= @next_sweep {
    @sweep()
    @next_sweep = 2 * @walk.steps + 1
  }

  // If there's more to find, a sweep here could retire some walkers early. A new budget then
  // wouldn't carry on as if there had been no stop.
  limit = @limit_reached()
  if limit is not none and not @search.finds_more(@chart) { @sweep() }
  if @walk.choices() == 0 { :explored } else { limit }
}

fn Survey.limit_reached(self) -> Ending? {
  claim (result == :budget_spent) == (@lookups() == @budget) and result != :explored
  claim (result is none) == (@lookups() < @budget and @walk.steps < @step_limit())

  if @lookups() >= @budget { return :budget_spent }

  // It divides, since the product could overflow if the budget is meant as "no limit".
  if @walk.steps / @options.steps_per_lookup >= @budget { return :step_limit }
  none
}

// Retires the walkers in complete pieces. They can learn nothing more, and would only use up the
// others' steps.
fn Survey.sweep(edit self) {
  claim if @is_explored() {
    every walker in 0..@walk.trails.size { not @walk.can_move(walker) }
  }

  pieces = @chart.pieces(@starts.size)
  for at, piece in pieces {
    invariant every start in 0..@starts.size {
      @walk.can_move(start) or @chart.is_explored_from(start)
    }

    invariant every walker in 0..@walk.trails.size {
      every done in pieces[..at] {
        if done.is_complete and done.starts.has(start_of(walker, @starts.size)) {
          not @walk.can_move(walker)
        }
      }
    }

    if not piece.is_complete { continue }
    prove every start in piece.starts {
      0 <= start < @starts.size and @chart.is_explored_from(start)
    }

    spec before = @walk
    walkers = @walk.walkers_of(piece.starts)
    for count, walker in walkers {
      invariant every other: Int {
        @walk.can_move(other) == (before.can_move(other) and not walkers[..count].has(other))
      }

      @walk.retire(walker)
    }
  }
}
