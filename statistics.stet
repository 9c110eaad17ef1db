// Textbook formulas for 95% ranges. They know nothing of graphs.

// A range reaches this many standard errors to each side, if the error is known exactly.
pub const normal_critical_value = 1.96

// How many equal batches would tell as much as batches with these weights.
pub fn effective_count(weights: [F64]) -> F64 {
  squares = weights.sum(weight => weight * weight)
  if squares > 0.0 { weights.sum().powi(2) / squares } else { 0.0 }
}

// How many standard errors a 95% range reaches to each side, if the error is itself judged from
// `count` batches. It's Student's t, by the series in Abramowitz and Stegun, 26.7.5.
pub fn t_critical_value(count: F64) -> F64 {
  x = 1.0 / max(count - 1.0, 1.0)
  normal_critical_value + x * (2.3723 + x * (2.8225 + x * (2.5558 + x * 1.5895)))
}

// Wilson's 95% range for a share that was found among `count` independent draws.
pub fn share_range(share: F64, count: F64) -> (F64, F64) {
  pull = normal_critical_value.powi(2) / count
  middle = (share + pull / 2.0) / (1.0 + pull)
  half = (pull * share * (1.0 - share) + pull.powi(2) / 4.0).sqrt() / (1.0 + pull)
  (middle - half, middle + half)
}
