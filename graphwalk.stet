// Estimates what a graph is like when it's too large to list, and can be explored only by asking
// for one node's neighbors at a time.
//
// Make a Survey, and then look up each node that `next` returns and pass what you find to `answer`.
// The package does no lookups of its own, and has no random numbers but yours.

pub module

part reporting, steering

import ./cautions
import ./chart { Chart, Piece }
import ./ranges
import ./regions { Region }
import ./search { Search }
import ./shares { Weighted }
import ./tally
import ./walk { Walk, start_of }

pub type Link<Node: Key + Copy + Owned> = chart.Link<Node>
pub type Caution = cautions.Caution
pub type GraphSize = regions.GraphSize
pub type Range = ranges.Range
pub type Ranges = ranges.Ranges
pub type SizeRange = ranges.SizeRange
pub type Shares = shares.Shares
pub type LinkCountShare = shares.LinkCountShare

// A caller has no need of these, but they're part of a Ranges.
pub type Doubt = ranges.Doubt
pub type Tally = tally.Tally

pub type Positive = Int where it >= 1

// Repeat encounters are between different walkers, so one walker would have none. There's a top
// because each walker takes memory from the outset.
pub type WalkerCount = Int where 2 <= it <= 1_000_000

pub data Options {
  // Each starting node gets the same number of walkers, which is the fewest that make this many.
  min_walkers: WalkerCount = 8,

  // A step among nodes that were already looked up costs no lookup, so the budget alone wouldn't
  // end a walk that's trapped. It may take this many steps for each lookup in the budget.
  steps_per_lookup: Positive = 100,

  // The size is withheld until there are this many repeat encounters. One is a node that was
  // visited by walkers from different starts, or by different walkers in a region with one start.
  // None count until all of a region's starts are known to be joined.
  min_repeats: Positive = 30,
}

// Why a survey has nothing more to ask. `explored` means that every reachable node was looked up,
// along with all of their neighbors. If several reasons are true, the first is given.
pub type Ending = explored | budget_spent | step_limit

// What's known of the nodes that two-way links join to the starts.
pub data Report<Node: Key + Copy + Owned> {
  // This is none until the walkers have taken a step, unless the size is already exact.
  shares: Shares?,
  size: GraphSize,

  // The repeat encounters that an estimated or withheld size rests on. It's 0 for an exact one.
  repeats: Int,

  // How many groups the starts are in, if those that are known to be joined make one group.
  groups: Int,

  // Every link between two looked-up nodes that only its `from` end lists.
  one_way_links: List<Link<Node>>,

  // How many looked-up nodes the answers show to be reachable, with the starts that are answered.
  nodes_known: Int = 0,

  // A 95% range for each estimate. This is none just when `shares` is.
  ranges: Ranges? = none,

  // The reasons not to trust the results. There are none without shares, or once they're exact.
  cautions: List<Caution> = [],
}

pub type Problem =
  | no_starts
  | budget_too_small(Int)
  | awaiting_answer
  | not_requested
  | bad_random_number(Int)

Problem is Shown {
  fn text(self) -> Text {
    match self {
      :no_starts => "a survey needs at least one starting node"
      :budget_too_small(least) => "the budget must be at least {least}, to look up each start"
      :awaiting_answer => "the last request hasn't been answered"
      :not_requested => "that node isn't the one that's awaiting an answer"
      :bad_random_number(number) => "the random number {number} is outside the range asked for"
    }
  }
}

// A new budget doesn't cover the lookups so far. This isn't a case of Problem, since programs that
// match all of those would no longer compile.
pub data AlreadySpent { lookups: Int }

AlreadySpent is Shown {
  fn text(self) -> Text {
    "the budget must be at least {@lookups}, to cover the lookups so far"
  }
}

// A request has no walker if it's for a starting node.
type Request<Node: Key + Copy + Owned> { node: Node, walker: Int? }

// It's unique because a copy would ask for the same nodes, and spend the same budget, again.
pub unique type Survey<Node: Key + Copy + Owned> {
  pub readonly budget: Int,
  options: Options,

  // These are looked up first, so each has the same position here as in the chart.
  internal readonly starts: Set<Node>,
  internal readonly chart: Chart<Node>,
  walk: Walk,

  // The step at which the next sweep is due.
  next_sweep: Int = 0,

  // It's only asked at a limit, whether there's more to find. `reason_to_end` says why.
  search: Search,
  request: Request<Node>? = none,
  pub readonly ending: Ending? = none,
}
  claim @lookups() <= @budget and @starts.size <= @budget
  claim if @request is some(request) { not @chart.listings.has(request.node) }

  // The starts are requested in order, which is why the next one can't have been requested yet.
  claim every at in 0..min(@chart.listings.size, @starts.size) {
    @chart.listings.key_at(at) == @starts.key_at(at)
  }
  claim if @request is some(request) and @chart.listings.size < @starts.size {
    request.node == @starts.key_at(@chart.listings.size)
  }

  // Walkers keep to what's reachable, and a walker's request is for one of its own neighbors.
  claim @walk.start_count == @starts.size and @walk.is_within_reach(@chart)
  claim if @request is some(request) {
    (request.walker is none) == (@chart.listings.size < @starts.size)
  }
  claim if @request is some(request) and request.walker is some(walker) {
    @walk.can_try(@chart, walker, request.node)
  }

  // A start's first walker has the start's own number. It keeps going while there's more to find.
  claim every start in 0..min(@chart.listings.size, @starts.size) {
    @walk.can_move(start) or @chart.is_explored_from(start)
  }

  claim @search.is_true_to(@chart) and @search.start_count == @starts.size

  // No step is begun past the limit, so the steps only exceed one that was lowered under them.
  claim every method {
    @steps_begun() <= max((old self).steps_begun(), @step_limit())
  }
  claim 0 <= @walk.steps
  claim if @chart.listings.size < @starts.size { @walk.steps == 0 }

  // A survey that has ended gives the true reason.
  claim if @ending is not none { @request is none and @ending == @true_ending() }
  claim if @ending == :explored {
    every walker: Int { not @walk.can_move(walker) }
  }

  // What the caller asked for never changes, unless they set a new budget.
  claim every method { @options == old @options and identical(@starts, old @starts) }
  claim every method except [set_budget] { @budget == old @budget }

// A start that's given twice counts once. Looking up the starts comes out of the budget.
pub fn Survey.new(starts: [Node], budget: Int, options: Options = Options {}) -> Survey<Node>
    fails Problem {
  claim succeeds == (not starts.is_empty() and budget >= Set.of(starts).size)
  claim if succeeds { result.budget == budget and result.lookups() == 0 }
  claim if succeeds { result.options == options and result.ending is none }
  claim if succeeds { result.steps_begun() == 0 }
  claim if succeeds {
    every node: Node { result.starts.has(node) == starts.has(node) }
  }

  claim if succeeds {
    every node: Node { not result.has_requested(node) }
  }

  distinct = Set.of(starts)
  if distinct.is_empty() { fail Problem.no_starts }
  if budget < distinct.size { fail Problem.budget_too_small(distinct.size) }

  walk = Walk.new(distinct.size, options.min_walkers)
  search = Search.new(distinct.size)
  Survey { budget, options, starts: distinct, chart: Chart.new(), walk, search }
}

// Sets the total of lookups, which counts those made so far, and with it the limit on steps. A
// survey that ended at either limit goes on if that leaves it both lookups and steps.
pub fn Survey.set_budget(edit self, budget: Int) fails Problem | AlreadySpent {
  claim succeeds == (budget >= @starts.size and budget >= (old self).lookups())
  claim if succeeds { @budget == budget }
  claim if fails or budget == old @budget { identical(self, old self) }

  // The answers, the walkers and an awaited request all stay as they were.
  claim identical(@chart, old @chart) and identical(@walk, old @walk)
  claim identical(@request, old @request) and @next_sweep == old @next_sweep

  claim if old @ending is none or old @ending == :explored {
    @ending == old @ending
  } else {
    (@ending is none) == (@lookups() < @budget and @walk.steps < @step_limit())
  }

  if budget < @starts.size { fail Problem.budget_too_small(@starts.size) }
  if budget < @lookups() { fail AlreadySpent { lookups: @lookups() } }

  @budget = budget
  if @ending is some(:budget_spent | :step_limit) {
    // The old ending may be untrue by now, and a method can't be called while it is.
    @ending = none
    @ending = @limit_reached()
  }
}

// How many nodes have been requested, including one that's awaiting its answer.
pub fn Survey.lookups(self) -> Int { @chart.listings.size + Int(@request is not none) }

// The node that's awaiting its answer, if there is one.
pub fn Survey.pending(self) -> Node? { @request?.node }

// Walks until it needs a lookup, and returns the node to look up, or none if the survey has ended.
// `random_below(n)` has to return a number from 0 to n - 1, each equally likely.
pub fn Survey.next(edit self, random_below: fn(Int) -> Int) -> Node? fails Problem {
  claim terminates
  claim (fails :awaiting_answer) == ((old self).pending() is not none)
  claim (succeeds and result is none) == (@ending is not none)
  claim if old @ending is not none { @ending == old @ending }

  // It ends only for a true reason, and asks for nothing more once there is one.
  claim if succeeds { @ending == @true_ending() }

  // There's always a number to choose, and one that's in range is never refused.
  claim if fails :bad_random_number(number) {
    @walk.choices() > 0 and not 0 <= number < @walk.choices()
  }

  claim if succeeds and result is some(node) {
    not (old self).has_requested(node)
      and @pending() == node
      and @lookups() == (old self).lookups() + 1
  } else {
    @pending() == (old self).pending() and @lookups() == (old self).lookups()
  }

  claim identical(@chart, old @chart)

  // Each step follows a link forward. `Walk.step` sees to the link back.
  claim before Walk.step<Node>(walking, chart, walker, target, _) {
    walking.can_step_to(chart, walker, target)
  }

  if @request is not none { fail :awaiting_answer }

  request = try @next_request(random_below)
  @request = request
  request.node
}

// Gives the neighbors and traits of the node that `next` returned. For a node that turns out not to
// exist, give no neighbors.
pub fn Survey.answer(edit self, node: Node, neighbors: [Node], traits: [Text] = []) fails Problem {
  claim succeeds == ((old self).pending() == node)
  claim if fails { identical(self, old self) } else { @pending() is none }
  claim @lookups() == (old self).lookups()
  claim if succeeds {
    every to: Node {
      @chart.has_link(node, to) == (to != node and neighbors.has(to))
    }
  }

  claim every from: Node {
    every to: Node {
      from == node or @chart.has_link(from, to) == (old @chart).has_link(from, to)
    }
  }

  claim if succeeds {
    every name: Text { @chart.listings[node].traits.has(name) == traits.has(name) }
  }

  claim every other: Node {
    other == node or identical(@chart.listings.get(other), (old @chart).listings.get(other))
  }

  claim every other: Node { @has_requested(other) == (old self).has_requested(other) }
  claim @known_count() >= (old self).known_count()
  claim before Walk.step<Node>(walking, chart, walker, target, _) {
    walking.can_step_to(chart, walker, target)
  }

  request = @request else fail :not_requested
  if request.node != node { fail :not_requested }

  place = @chart.add(node, neighbors, traits)
  proof @chart.reaches_no_fewer(old @chart, min(place, @starts.size), min(place + 1, @starts.size))
  proof @search.stays_true(old @chart, @chart)
  if request.walker is some(walker) {
    @walk.step(@chart, walker, place, took_lookup: true)
  } else {
    proof @chart.reaches_a_start(@starts.size, place)
    proof @chart.lone_node_is_explored(place)
    @walk.seat(@chart, place)
  }

  @request = none
}

// Can be called at any time, and takes time in proportion to the links and steps so far.
pub fn Survey.report(self) -> Report<Node> {
  claim @has_true_links(result)
  claim @has_true_counts(result)
  claim @has_due_size(result)
  claim @has_reachable_shares(result)
  claim @has_own_ranges(result)
  claim has_sound_size_range(result)
  claim @has_true_cautions(result)

  // These are about what the results are made from.
  claim before regions.total_size(counted, min_repeats) { @can_be_sized(counted, min_repeats) }
  claim if result.size is :estimated(_) { regions.total_size returned :estimated(_) }
  claim before shares.of<Node>(_, counted) { @are_reachable(counted) }
  claim before cautions.of(counted, _, _) { @are_truly_joined(counted) }

  answered = min(@chart.listings.size, @starts.size)
  pieces = @chart.pieces(answered)

  // A start that's still to be looked up isn't known to be joined to any other, so it adds a group.
  prove every count in answered..@starts.size + 1 {
    @chart.group_count(count) == @chart.group_count(answered) + count - answered
  }

  var report = Report {
    shares: none,
    size: :withheld,
    repeats: 0,
    groups: pieces.size + @starts.size - answered,
    one_way_links: @chart.one_way_links(),
    nodes_known: pieces.sum(piece => piece.places.size),
  }

  if answered == @starts.size { @add_estimates(edit report, pieces) }
  report
}

// Whether `next` has ever returned this node. It's only for claims.
pub spec fn Survey.has_requested(self, node: Node) -> Bool {
  @chart.listings.has(node) or @pending() == node
}

// Whether the starts, each node that's joined to them and all of their neighbors have been looked
// up. It's only for claims.
pub spec fn Survey.is_explored(self) -> Bool { @chart.is_explored(@starts.size) }

// How many looked-up nodes are joined to a start that's been answered. It's only for claims.
pub spec fn Survey.known_count(self) -> Int {
  @chart.reached_count(min(@chart.listings.size, @starts.size))
}

// The first reason to end that the facts give, if they give any. It's only for claims.
pub spec fn Survey.true_ending(self) -> Ending? {
  if @is_explored() { return :explored }
  if @chart.listings.size == @budget { return :budget_spent }
  if @walk.steps >= @step_limit() { return :step_limit }
  none
}

spec fn Survey.step_limit(self) -> Int { @budget * @options.steps_per_lookup }

// A walker's request begins a step, which its answer finishes.
spec fn Survey.steps_begun(self) -> Int {
  @walk.steps + Int(@request is some(request) and request.walker is not none)
}
