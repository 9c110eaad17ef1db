// This file is only here for its proofs. The package's users can't import it.
part proofs/proved

import ./chart { Chart }
import ./graphwalk { Options, Problem, Report, Survey }

// Anything that a caller can do to a survey, in turn or out of it.
pub type Call<Node: Key + Copy + Owned> =
  | next(List<Int>)
  | answer(Node, List<Node>, List<Text>)
  | set_budget(Int)

// Every node that a survey asked for, and the last budget that it accepted.
pub data Requests<Node: Key + Copy + Owned> { asked: List<Node>, allowed: Int }

// Makes any calls on a new survey.
pub fn requests<Node: Key + Copy + Owned>(
  starts: [Node],
  budget: Size,
  options: Options,
  calls: [Call<Node>],
) -> Requests<Node> {
  claim result.asked.size <= result.allowed
  claim result.allowed == budget or calls.has(:set_budget(result.allowed))
  claim every i in 0..result.asked.size {
    every j in 0..i { result.asked[i] != result.asked[j] }
  }

  var asked = List<Node>(), allowed: Int = budget
  var survey = Survey<Node>.new(starts, budget, options) catch _ {
    return Requests { asked, allowed }
  }

  for call in calls {
    invariant survey.budget == allowed and asked.size == survey.lookups()
    invariant every node in asked { survey.has_requested(node) }

    match call {
      :next(numbers) => {
        var unused = copy numbers
        request = survey.next(_ => unused.pop() else 0) catch _ { continue }
        if request is some(node) { asked.push(node) }
      }
      :answer(node, neighbors, traits) => survey.answer(node, neighbors, traits) catch _ {}
      :set_budget(total) => {
        survey.set_budget(total) catch _ { continue }
        allowed = total
      }
    }
  }

  Requests { asked, allowed }
}

// Surveys any graph, with any random numbers that are in range, and reports after any number of
// lookups. Here a chart stands for the whole graph, so it has a listing for every node.
pub fn report_on<Node: Key + Copy + Owned>(
  graph: Chart<Node>,
  starts: [Node],
  budget: Size,
  options: Options,
  numbers: [Int],
  lookups: Size,
) -> Report<Node> fails Problem {
  // A caller who keeps to the rules is never refused.
  claim succeeds == (not starts.is_empty() and budget >= Set.of(starts).size)

  // An exact size leaves out no reachable node, whether or not it was seen, and counts no other.
  claim if succeeds and result.size is :exact(count) {
    count == graph.listings.keys().count(node => is_reachable(graph, starts, node))
  }

  // A trait that only unreachable nodes have is never reported.
  claim if succeeds and result.shares is some(shares) {
    every name, _ in shares.traits { is_reachable_trait(graph, starts, name) }
  }

  var survey = Survey<Node>.new(starts, budget, options), unused = copy numbers
  for _ in 0..lookups {
    invariant survey.pending() is none and is_drawn_from(survey.chart, graph)
    invariant every start: Node { survey.starts.has(start) == starts.has(start) }

    node = survey.next(n => (unused.pop() else 0).clamp(0, max(n - 1, 0))) else break
    listing = graph.listings[node]
    neighbors = listing.neighbors.keys()
    traits = listing.traits.keys()
    prove every to: Node { neighbors.has(to) == graph.has_link(node, to) }
    prove every name: Text { traits.has(name) == listing.traits.has(name) }
    spec before = survey.chart
    survey.answer(node, neighbors, traits)
    proof stays_drawn_from(before, survey.chart, graph, node)
  }

  proof reached_is_reachable(survey, graph, starts)
  proof if survey.is_explored() { all_are_counted(survey, graph, starts) }
  survey.report()
}

spec fn is_reachable<Node: Key + Copy + Owned>(
  graph: Chart<Node>,
  starts: [Node],
  node: Node,
) -> Bool {
  any start in starts { graph.joins(start, node) }
}

spec fn is_reachable_trait<Node: Key + Copy + Owned>(
  graph: Chart<Node>,
  starts: [Node],
  name: Text,
) -> Bool {
  any node, listing in graph.listings {
    listing.traits.has(name) and is_reachable(graph, starts, node)
  }
}

// A generic function is proved for the types that something calls it with.
pub fn with_texts(
  starts: [Text],
  budget: Size,
  options: Options,
  calls: [Call<Text>],
  survey: Survey<Text>,
) {
  _ = requests(starts, budget, options, calls)
  _ = survey.report()
  _ = report_on(survey.chart, starts, budget, options, [], budget) catch _ {}
}

pub fn with_ints(
  starts: [Int],
  budget: Size,
  options: Options,
  calls: [Call<Int>],
  survey: Survey<Int>,
) {
  _ = requests(starts, budget, options, calls)
  _ = survey.report()
  _ = report_on(survey.chart, starts, budget, options, [], budget) catch _ {}
}
