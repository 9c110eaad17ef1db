// The size waits until all of each region's starts are known to be joined.
import graphwalk { Options }
import ./helpers/archipelagos { survey_apart }
import ./helpers/results { is_size_within }

test "fifty starts in a small catalog don't release the size of a large one beside it" {
  report = survey_apart([(1009, 50), (500_009, 50)], each(1000, 2000), each(0..20))
  expect report.size == :withheld and report.repeats == 0
}

test "the size of both catalogs is given once each one's starts are joined" {
  set_time_limit(120s)
  report = survey_apart([(1009, 50), (500_009, 50)], 40_000, each(0..20))
  expect is_size_within(report, 1.5, 501_018)
}

test "a low min_repeats doesn't release the size before the starts are joined" {
  report = survey_apart([(1009, 4), (500_009, 4)], 600, each(0..20), Options { min_repeats: 3 })
  expect report.size == :withheld and report.repeats == 0
}

test "a hundred starts in one catalog give a size only once they're all joined" {
  set_time_limit(120s)
  seed = each(0..20)
  expect survey_apart([(100_003, 100)], 3200, seed).size == :withheld

  report = survey_apart([(100_003, 100)], 20_000, seed)
  expect report.groups == 1 and is_size_within(report, 1.5, 100_003)
}

type StartCount = Int where 2 <= it <= 60
type WalkerCount = Int where 2 <= it <= 200
type RepeatCount = Int where 1 <= it <= 40

// The budget is far too small to join the large catalog's starts, or to make any stand alone.
test "whatever the starts and options, there's no size while a region's starts are apart" (
  small_starts: StartCount,
  min_walkers: WalkerCount,
  min_repeats: RepeatCount,
  seed: Int,
) {
  parts = [(1009, Int(small_starts)), (500_009, 50)]
  report = survey_apart(parts, 600, seed, Options { min_walkers, min_repeats })
  expect report.groups > 2 and report.size == :withheld and report.repeats == 0
}

test "a large catalog counts by its size while the last of its starts are still to be joined" {
  report = survey_apart([(1009, 50), (500_009, 50)], 12_000, each(0..3))
  expect report.groups > 2
  expect report.shares is some(shares) and 0.001 < shares.of_trait("first") < 0.004
}
