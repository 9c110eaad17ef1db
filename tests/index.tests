// Surveys catalogs that have an index page, whose links nearly all run one way.
import graphwalk { Options }
import ./helpers/catalogs { IndexedCatalog, draw, index, with_missing }

test "an index that lists every product doesn't take all the shares" {
  catalog = IndexedCatalog { products: 100_003, index_lists: List.filled_by(100_003, i => i) }
  seed = each(0..20)
  outcome = catalog.survey([index] + draw(7, 100_003, seed), 1000, seed)
  expect 0.17 <= outcome.share("on sale") <= 0.33 and outcome.share("index") < 0.01
}

test "an index that lists missing nodes doesn't take the whole budget" {
  seed = each(0..20)
  outcome = with_missing(100_003, 100_000).survey([index] + draw(7, 100_003, seed), 1000, seed)
  expect outcome.missing <= 300
  expect 0.17 <= outcome.share("on sale") <= 0.33 and outcome.share("index") < 0.01
}

test "with enough budget, every one of an index's links is still tried" {
  seed = each(0..20)
  outcome = with_missing(101, 500).survey([index] + draw(7, 101, seed), 5000, seed)
  expect outcome.ending == :explored and outcome.lookups == 602
  expect outcome.report.size == :exact(102) and outcome.report.one_way_links.size == 500
  expect outcome.share("index") == 1.0 / 102.0
}

test "a crowd that starts on an index doesn't spend a lookup each to learn of its links" {
  seed = each(0..3)
  starts = [index] + draw(7, 100_003, seed)
  outcome = with_missing(100_003, 100_000).survey(starts, 200, seed, Options { min_walkers: 1000 })
  expect outcome.missing <= 100
}

// How walkers come to the index. They start on it, start beside it, or find it from anywhere.
table Approach  | starts: List<Int> | lists_back_every: Int {
  on            | [index]           | Int.max_value()
  beside        | [0]               | Int.max_value()
  on_and_beside | [index, 0]        | 100
  from_some     | []                | 10
  from_all      | []                | 1
}

type MissingCount = Int where 0 <= it <= 200_000
type StartCount = Int where 1 <= it <= 30
type WalkerCount = Int where 2 <= it <= 100

test "however many one-way links a node has, and however it's met, the others go on walking" (
  missing: MissingCount,
  approach: Approach,
  start_count: StartCount,
  min_walkers: WalkerCount,
  seed: Int,
) {
  set_time_limit(120s)
  catalog = with_missing(10_007, missing, approach.lists_back_every)
  starts = approach.starts + draw(start_count, 10_007, seed)
  outcome = catalog.survey(starts, 2000, seed, Options { min_walkers })
  expect outcome.ending == :budget_spent
  expect outcome.missing < outcome.lookups / 2 and outcome.missing < outcome.draws / 4
  expect outcome.share("on sale").is_near(0.25, 0.08)
}

// Generated inputs seldom come this close to the most dead links that a node can have unheld.
test "the others go on walking when nearly two thirds of a home page's links are dead" {
  seed = each(0..5)
  catalog = with_missing(10_007, 1000 * each(15..22), lists_back_every: 1)
  outcome = catalog.survey(draw(8, 10_007, seed), 2000, seed)
  expect outcome.missing < outcome.lookups / 2 and outcome.missing < outcome.draws / 4
}

test "however a node with many one-way links is met, enough budget explores the graph" (
  approach: Approach,
  start_count: StartCount,
  min_walkers: WalkerCount,
  seed: Int,
) {
  set_time_limit(120s)
  starts = approach.starts + draw(start_count, 31, seed)
  outcome = with_missing(31, 200, approach.lists_back_every)
    .survey(starts, 2000, seed, Options { min_walkers })
  expect outcome.report.size == :exact(32) and outcome.report.one_way_links.size == 200
}

test "an index that's joined to the rest counts as one node, in the size and in the shares" {
  seed = each(0..5)
  outcome = with_missing(1009, 100_000).survey([index, 0] + draw(6, 1009, seed), 1500, seed)
  :estimated(nodes) = outcome.report.size else panic("the size wasn't estimated")
  expect 1000.0 < nodes < 1200.0
  expect (outcome.share("index") * nodes).is_near(1.0, 1e-9)
}

type ManyMissing = Int where 3000 <= it <= 200_000

test "however many one-way links a node has, and however it's met, it counts as about one node" (
  missing: ManyMissing,
  approach: Approach,
  start_count: StartCount,
  min_walkers: WalkerCount,
  seed: Int,
) {
  set_time_limit(120s)
  catalog = with_missing(1009, missing, approach.lists_back_every)
  starts = approach.starts + draw(start_count, 1009, seed)
  outcome = catalog.survey(starts, 2500, seed, Options { min_walkers })
  expect 0.5 < outcome.share("index") * 1010.0 < 3.0

  // The size may still be waiting for the index to be joined.
  :estimated(nodes) = outcome.report.size else return
  expect 1.0 / 1.5 < nodes / 1010.0 < 1.5
}
