// Plays a survey's caller, for the tests and the scripts. The graph is a function, `look_up`, that
// gives the answer for a node.
import graphwalk { Ending, Options, Report, Survey }
import random
import ./results { shares_in }

pub data Answer<Node: Key + Copy + Owned> { neighbors: List<Node>, traits: List<Text> = [] }

// Where a run's random numbers come from. `zeros` keeps a walker going back and forth. `lehmer`
// holds the last value of a generator that's simple enough for a ticket to spell out.
pub type Numbers = seeded(random.Rng) | zeros | lehmer(Int)

fn Numbers.below(edit self, n: Int) -> Int {
  match edit self {
    :seeded(rng) => rng.below(n)
    :zeros => 0
    :lehmer(x) => {
      x = 48_271 * x % 2_147_483_647
      x % n
    }
  }
}

// A survey, with all that it has asked of its caller.
pub type Run<Node: Key + Copy + Owned> {
  pub survey: Survey<Node>,
  numbers: Numbers,
  pub readonly asked: List<Node> = [],
  pub readonly draws: Int = 0,

  // How many of the answers had no neighbors, as for a node that doesn't exist.
  missing: Int = 0,
}

pub fn Run.new(starts: [Node], budget: Int, seed: Int, options: Options = Options {}) -> Run<Node> {
  Run<Node>.with_numbers(starts, budget, :seeded(random.new(seed)), options)
}

pub fn Run.with_numbers(
  starts: [Node],
  budget: Int,
  numbers: Numbers,
  options: Options = Options {},
) -> Run<Node> {
  Run { survey: Survey<Node>.new(starts, budget, options), numbers }
}

// Returns the next request, and leaves it unanswered.
pub fn Run.ask(edit self) -> Node? {
  node = try @survey.next(n => {
    @draws += 1
    @numbers.below(n)
  })

  @asked.push(node)
  node
}

pub fn Run.answer(edit self, look_up: fn(Node) -> Answer<Node>) {
  node = @survey.pending() else panic("nothing was requested")
  found = look_up(node)
  if found.neighbors.is_empty() { @missing += 1 }
  @survey.answer(node, found.neighbors, found.traits)
}

// Answers requests until there have been `total` in all. Returns false if the survey ends first.
pub fn Run.advance_to(edit self, total: Int, look_up: fn(Node) -> Answer<Node>) -> Bool {
  while @asked.size < total {
    if @ask() is none { return false }
    @answer(look_up)
  }

  true
}

pub fn Run.finish(edit self, look_up: fn(Node) -> Answer<Node>) {
  _ = @advance_to(Int.max_value(), look_up)
}

// All that a caller has seen of a survey.
pub data Outcome<Node: Key + Copy + Owned> {
  asked: List<Node>,
  draws: Int,
  lookups: Int,
  missing: Int,
  ending: Ending?,
  report: Report<Node>,
}

pub fn Run.outcome(self) -> Outcome<Node> {
  Outcome {
    asked: @asked,
    draws: @draws,
    lookups: @survey.lookups(),
    missing: @missing,
    ending: @survey.ending,
    report: @survey.report(),
  }
}

// Runs a new survey to its end.
pub fn survey(
  starts: [Int],
  budget: Int,
  seed: Int,
  look_up: fn(Int) -> Answer<Int>,
  options: Options = Options {},
) -> Outcome<Int> {
  var run = Run<Int>.new(starts, budget, seed, options)
  run.finish(look_up)
  run.outcome()
}

// Whether the requests, the ending and the report are the same. The draws may differ, since a stop
// at a limit can notice sooner that the graph is explored.
pub fn Outcome.matches(self, other: Outcome<Node>) -> Bool {
  @asked == other.asked and @ending == other.ending and @report == other.report
}

pub fn Outcome.share(self, name: Str) -> F64 { shares_in(@report).of_trait(name) }
