// The size waits until all of each region's starts are known to be joined.
import graphwalk { Options, Report }
import ./catalogs { survey_apart }

fn is_estimated_near(report: Report<Int>, truth: Int) -> Bool {
  report.size is :estimated(nodes) and 1.0 / 1.5 <= nodes / F64(truth) <= 1.5
}

test "fifty starts in a small catalog don't release the size of a large one beside it" {
  report = survey_apart([(1009, 50), (500_009, 50)], each(1000, 2000), each(0..20))
  expect report.size == :withheld and report.repeats == 0
}

test "the size of both catalogs is given once each one's starts are joined" {
  set_time_limit(120s)
  expect is_estimated_near(survey_apart([(1009, 50), (500_009, 50)], 40_000, each(0..20)), 501_018)
}

test "a low min_repeats doesn't release the size before the starts are joined" {
  report = survey_apart([(1009, 4), (500_009, 4)], 600, each(0..20), Options { min_repeats: 3 })
  expect report.size == :withheld and report.repeats == 0
}

test "a hundred starts in one catalog give a size only once they're all joined" {
  set_time_limit(120s)
  seed = each(0..20)
  expect survey_apart([(100_003, 100)], 3200, seed).size == :withheld

  report = survey_apart([(100_003, 100)], 20_000, seed)
  expect report.groups == 1 and is_estimated_near(report, 100_003)
}
