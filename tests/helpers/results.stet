// Reads a report's results, and compares them with the truth.
import graphwalk { Range, Ranges, Report, Shares }

pub fn shares_in<Node: Key + Copy + Owned>(report: Report<Node>) -> Shares {
  report.shares else panic("there are no shares")
}

pub fn ranges_in<Node: Key + Copy + Owned>(report: Report<Node>) -> Ranges {
  report.ranges else panic("there are no ranges")
}

// It's none if the size is withheld, or its range has no high end.
pub fn size_range_in(report: Report<Int>) -> Range? {
  range = try report.ranges?.size
  Range { low: range.low, high: try range.high }
}

pub fn holds(range: Range, truth: F64) -> Bool { range.low <= truth <= range.high }

pub fn holds_size(report: Report<Int>, truth: Int) -> Bool {
  size_range_in(report) is some(range) and holds(range, F64(truth))
}

// Whether the size is estimated, and is off by no more than `factor` either way.
pub fn is_size_within(report: Report<Int>, factor: F64, truth: Int) -> Bool {
  report.size is :estimated(nodes) and 1.0 / factor <= nodes / F64(truth) <= factor
}

pub fn median(numbers: [F64]) -> F64 { numbers.sorted_by(number => number)[numbers.size / 2] }

pub fn median_width(ranges: [Range]) -> F64 { median(ranges.map(range => range.high - range.low)) }
