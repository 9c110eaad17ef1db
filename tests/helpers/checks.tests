// Checks the rules that every report's ranges keep, whatever the graph.
import graphwalk { Range, Report }

pub fn check_ranges(report: Report<Int>) {
  expect (report.ranges is none) == (report.shares is none)
  shares = report.shares else return
  ranges = report.ranges else return
  check_size(report)

  is_explored = report.size is :exact(_)
  for name in shares.traits.keys().first_items(10) + ["unheard of"] {
    check_range(ranges.of_trait(name), shares.of_trait(name), 1.0, is_explored)
  }

  check_range(ranges.mean_links(), shares.mean_links(), F64.max_value(), is_explored)
  for (low, high) in [(0, 0), (2, 2), (1, 3), (0, 1_000_000), (1, Int.max_value()), (-5, -1)] {
    check_range(ranges.with_links(low, high), shares.with_links(low, high), 1.0, is_explored)
  }

  expect ranges.with_links(3, 2) == Range { low: 0.0, high: 0.0 }
  whole = shares.with_links(0)
  expect ranges.with_links(0) == Range { low: whole, high: if is_explored { whole } else { 1.0 } }
}

fn check_range(range: Range, estimate: F64, top: F64, is_explored: Bool) {
  expect 0.0 <= range.low <= estimate <= range.high <= top
  expect (range.low == range.high) == is_explored
}

fn check_size(report: Report<Int>) {
  size = report.ranges?.size
  match report.size {
    :withheld => expect size is none
    :exact(count) =>
      expect size is some(range) and range.low == F64(count) and range.high == F64(count)
    :estimated(count) => {
      range = size else panic("an estimated size has no range")
      expect F64(report.nodes_known) <= range.low <= count
      expect (range.high is none) == report.cautions.has(:few_starts)
      if range.high is some(high) { expect count < high and high.is_finite() }
    }
  }
}
