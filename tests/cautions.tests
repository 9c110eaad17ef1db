// A report lists the reasons not to trust it. truth.tests checks them on small graphs too.
import graphwalk { Caution, Options, Survey }
import ./helpers/archipelagos { survey_apart }
import ./helpers/catalogs { draw, index, with_missing }

test "three starts are few, and four aren't" {
  expect survey_apart([(10_007, 3)], 2000, 1).cautions == [:few_starts]
  expect survey_apart([(10_007, 4)], 2000, 1).cautions == []
}

test "each unfinished region needs four starts of its own, and an explored one doesn't" {
  expect survey_apart([(10_007, 3), (10_007, 5)], 8000, 1).cautions == [:few_starts]
  expect survey_apart([(31, 1), (10_007, 4)], 4000, 1).cautions == []
}

test "separate catalogs aren't joined at first, and need no caution once they're told apart" {
  seed = each(0..5)
  expect survey_apart([(10_007, 4), (30_011, 4)], 100, seed).cautions == [:not_joined]

  report = survey_apart([(10_007, 4), (30_011, 4)], 8000, seed)
  expect report.cautions == [] and report.groups == 2
}

test "a node is stuck from the miss that makes it so, and the caution outlasts that" {
  // Each miss at a node with 1,250 links is half of what makes it stuck.
  var survey = Survey<Int>.new([0], 10)
  _ = survey.next(_ => 0)
  survey.answer(0, List.filled_by(1250, i => 1 + i))
  for (node, links_back, is_stuck) in [(1, false, false), (2, false, true), (3, true, true)] {
    expect survey.next(n => if n < 1250 { 0 } else { node - 1 }) == node
    survey.answer(node, if links_back { [0] } else { [] })
    expect survey.report().cautions.has(:stuck) == is_stuck
  }
}

test "all four cautions can be true at once, and come in order" {
  options = Options { steps_per_lookup: 1 }
  outcome = with_missing(100_003, 100_000).survey([index] + draw(1, 100_003, 1), 100, 1, options)
  expect outcome.report.cautions == [:few_starts, :not_joined, :step_limit, :stuck]
}

test "a graph that's explored has no cautions, though it had one start and that was stuck" {
  outcome = with_missing(101, 500).survey([index], 5000, each(0..5))
  expect outcome.ending == :explored and outcome.report.cautions == []
}

test "each caution is a sentence of its own, which says what to do" {
  sentences = Caution.all.map(caution => caution.sentence())
  expect Set.of(sentences).size == 4
  expect sentences.all(sentence => sentence.contains(", so ") and sentence.ends_with("."))
}

test "the caution about stuck nodes warns of errors either way" {
  sentence = Caution.stuck.sentence()
  expect ["share", "mean link count", "too low or too high", "outside their ranges"].all(
    words => sentence.contains(words)
  )
}

test "the caution about starts that aren't joined warns of small separate parts" {
  sentence = Caution.not_joined.sentence()
  expect sentence.contains("small separate parts may count for far too much")
  expect sentence.contains("the ranges don't allow for")
}
