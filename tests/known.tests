// A report says how many nodes are known to be reachable, whether or not it has a size.
import graphwalk { Survey }
import ./helpers/catalogs { draw, index, related, with_missing }

test "each start is known once it's answered" {
  var survey = Survey<Int>.new([1, 2, 50], 3)
  expect survey.report().nodes_known == 0
  for answered in 1..=3 {
    node = survey.next(_ => panic("the starts take no random numbers")) else panic("it ended")
    expect survey.report().nodes_known == answered - 1
    survey.answer(node, related(node, 101))
    report = survey.report()
    expect report.nodes_known == answered and report.shares is none
    expect report.ranges is none and report.cautions == []
  }
}

test "nodes that turn out not to exist aren't known to be reachable" {
  seed = each(0..20)
  outcome = with_missing(100_003, 100_000).survey([index] + draw(7, 100_003, seed), 1000, seed)
  expect outcome.missing > 0 and outcome.report.nodes_known == 1000 - outcome.missing
}
