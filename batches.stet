// Sorts a sample's visits into batches that were made independently. One walker's visits depend on
// each other, so it's the differences between batches that show how far a result may be off.
import random

// More batches would hardly narrow a range, and each takes memory for every node and trait.
const most_batches = 16

// A range reaches this many standard errors to each side, if the error is known exactly.
pub const normal_reach = 1.96

pub type Batches {
  pub readonly count: Size,

  // For each visited node in turn, its visits in each batch.
  visits: List<Int>,
}

// Deals the teams to the batches in turn. A lone team has only its own past to be compared with, so
// it's cut into quarters. `places` has every place that the teams visited.
pub fn Batches.new(teams: [List<Int>], places: Map<Int, Int>) -> Batches {
  is_lone = teams.size == 1
  count = if is_lone { 4 } else { min(teams.size, most_batches) }
  var visits = List.filled(places.size * count, 0)
  for turn, number in dealing_order(teams.size) {
    team = teams[number]
    for at, place in team {
      batch = if is_lone { at * count / team.size } else { turn % count }
      node = places.position(place) else panic("every visit is to one of the places")
      visits[node * count + batch] += 1
    }
  }

  Batches { count, visits }
}

// Teams that are alike often come together, and dealing those in order would make the batches agree
// too well. The shuffle is always the same one, so it takes none of the caller's random numbers.
fn dealing_order(team_count: Size) -> List<Int> {
  var order = List.filled_by(team_count, number => number), fixed = random.new(0)
  if team_count > most_batches { fixed.shuffle(edit order) }
  order
}

// Each batch's visits to a node, which goes by its position in `places`.
pub fn Batches.visits_to(self, node: Int) -> [Int] { @visits[node * @count..(node + 1) * @count] }

// How many equal batches would tell as much as batches with these weights.
pub fn effective_count(weights: [F64]) -> F64 {
  squares = weights.sum(weight => weight * weight)
  if squares > 0.0 { weights.sum().powi(2) / squares } else { 0.0 }
}

// How many standard errors a 95% range reaches to each side, if the error is itself judged from
// `count` batches. It's Student's t, by the series in Abramowitz and Stegun, 26.7.5.
pub fn reach(count: F64) -> F64 {
  x = 1.0 / max(count - 1.0, 1.0)
  normal_reach + x * (2.3723 + x * (2.8225 + x * (2.5558 + x * 1.5895)))
}

// Wilson's 95% range for a share that was found among `count` independent draws.
pub fn share_range(share: F64, count: F64) -> (F64, F64) {
  pull = normal_reach.powi(2) / count
  middle = (share + pull / 2.0) / (1.0 + pull)
  half = (pull * share * (1.0 - share) + pull.powi(2) / 4.0).sqrt() / (1.0 + pull)
  (middle - half, middle + half)
}
