// Sorts a sample's visits into batches that were made independently. One walker's visits depend on
// each other, so it's the differences between batches that show how far a result may be off.
import random

// More batches would hardly narrow a range, and each takes memory for every node and trait.
const most_batches = 16

// A lone team has only its own past to be compared with, so it's cut into this many batches.
const lone_team_batches = 4

// A table of visits, with a row for each visited place and a column for each batch.
pub type Batches {
  pub readonly count: Size,

  // The rows, one after another.
  visits: List<Int>,
}

// Deals the teams to the batches in turn. `places` has every place that the teams visited, and a
// place's position there is its row.
pub fn Batches.new(teams: [List<Int>], places: Map<Int, Int>) -> Batches {
  is_lone = teams.size == 1
  count = if is_lone { lone_team_batches } else { min(teams.size, most_batches) }
  var visits = List.filled(places.size * count, 0)
  for turn, number in dealing_order(teams.size) {
    team = teams[number]
    for at, place in team {
      batch = if is_lone { at * count / team.size } else { turn % count }
      row = places.position(place) else panic("every visit is to one of the places")
      visits[row * count + batch] += 1
    }
  }

  Batches { count, visits }
}

// Teams that are alike often come together, and dealing those in order would make the batches agree
// too well. The shuffle is always the same one, so it takes none of the caller's random numbers.
fn dealing_order(team_count: Size) -> List<Int> {
  var order = List.filled_by(team_count, number => number), fixed = random.new(0)
  if team_count > most_batches { fixed.shuffle(edit order) }
  order
}

// Each batch's visits to the place that has this row.
pub fn Batches.visits_in(self, row: Int) -> [Int] { @visits[row * @count..(row + 1) * @count] }
