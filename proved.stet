// This file is only here for its proofs. The package's users can't import it.
import ./graphwalk { Options, Survey }

// Anything that a caller can do to a survey, in turn or out of it.
pub type Call<Node: Key + Copy + Owned> = next(List<Int>) | answer(Node, List<Node>, List<Text>)

// Makes any calls on a new survey, and returns every node that it asked for.
pub fn requests<Node: Key + Copy + Owned>(
  starts: [Node],
  budget: Size,
  options: Options,
  calls: [Call<Node>],
) -> List<Node> {
  claim result.size <= budget
  claim every i in 0..result.size {
    every j in 0..i { result[i] != result[j] }
  }

  var survey = Survey<Node>.new(starts, budget, options) catch _ { return [] }
  var asked = List<Node>()
  for call in calls {
    invariant survey.budget == budget and asked.size == survey.lookups()
    invariant every node in asked { survey.has_requested(node) }

    match call {
      :next(numbers) => {
        var unused = copy numbers
        request = survey.next(_ => unused.pop() else 0) catch _ { continue }
        if request is some(node) { asked.push(node) }
      }
      :answer(node, neighbors, traits) => survey.answer(node, neighbors, traits) catch _ {}
    }
  }

  asked
}

// A generic function is proved for the types that something calls it with.
pub fn with_texts(
  starts: [Text],
  budget: Size,
  options: Options,
  calls: [Call<Text>],
  survey: Survey<Text>,
) {
  _ = requests(starts, budget, options, calls)
  _ = survey.report()
}

pub fn with_ints(
  starts: [Int],
  budget: Size,
  options: Options,
  calls: [Call<Int>],
  survey: Survey<Int>,
) {
  _ = requests(starts, budget, options, calls)
  _ = survey.report()
}
