// Cuts the walkers' trails into samples. The first part of a trail is its warm-up, which says more
// about where the walker started than about the graph, and so isn't counted.
import ./chart { Chart }
import ./sample { Sample }
import ./walk { Walk }

// A warm-up is the first of this many equal parts of its trail.
table WarmUp | parts: Int {
  tenth      | 10
  half       | 2
}

const quarters_per_trail = 4

// In a longer trail, it hardly matters just where the warm-up ends.
const longest_short_trail = 100

// Walkers from one start meet near it however large the graph is, so they make one team. If there's
// no other start to compare with, each walker is a team, and gets longer to leave the others
// behind.
pub fn sample_from<Node: Key + Copy + Owned>(
  chart: Chart<Node>,
  walk: Walk,
  starts: [Int],
) -> Sample {
  claim if walk.is_within_reach(chart) {
    every place, _ in result.visits { chart.reaches(walk.start_count, place) }
  }

  var sample = empty_sample(walk)
  if starts.size == 1 {
    for walker in walk.walkers_of(starts) { sample.add(chart, counted_visits(walk, walker, :half)) }
  } else {
    for start in starts {
      walkers = walk.walkers_of([start])
      sample.add(chart, walkers.flat_map(walker => counted_visits(walk, walker, :tenth)))
    }
  }

  sample
}

// Makes each quarter of each trail a team, so that even a lone walker has someone to meet. It meets
// itself too easily for a size to be released on that.
pub fn sample_by_quarters<Node: Key + Copy + Owned>(
  chart: Chart<Node>,
  walk: Walk,
  starts: [Int],
) -> Sample {
  claim if walk.is_within_reach(chart) {
    every place, _ in result.visits { chart.reaches(walk.start_count, place) }
  }

  var sample = empty_sample(walk)
  for walker in walk.walkers_of(starts) {
    visits = counted_visits(walk, walker, :tenth)
    for quarter in 0..quarters_per_trail {
      from = visits.size * quarter / quarters_per_trail
      to = visits.size * (quarter + 1) / quarters_per_trail
      sample.add(chart, visits[from..to])
    }
  }

  sample
}

// The steps in the first tenth of each short trail, as one team. Walkers step fastest at hubs, so
// hubs fall in a warm-up too often, and thousands of short trails skew the shares noticeably.
pub fn sample_of_warm_ups<Node: Key + Copy + Owned>(
  chart: Chart<Node>,
  walk: Walk,
  starts: [Int],
) -> Sample {
  var steps = List<Int>()
  for walker in walk.walkers_of(starts) {
    trail = walk.trails[walker]
    if trail.size <= longest_short_trail { steps.extend(steps_in_warm_up(trail, :tenth)) }
  }

  var sample = Sample.new()
  sample.add(chart, without_trap_starts(walk, steps))
  sample
}

fn empty_sample(walk: Walk) -> Sample { Sample.new(damps_hubs: walk.traps.has_any_trap()) }

fn counted_visits(walk: Walk, walker: Int, warm_up: WarmUp) -> List<Int> {
  without_trap_starts(walk, after_warm_up(walk.trails[walker], warm_up))
}

// A trap that walkers came upon stands for unseen nodes like it. One that they were started on
// stands only for itself, so its visits are left out.
fn without_trap_starts(walk: Walk, visits: [Int]) -> List<Int> {
  visits.filter(place => not (place < walk.start_count and walk.traps.is_trap(place)))
}

// It rounds up, so that the start is always in the warm-up.
fn warm_up_size(trail: [Int], warm_up: WarmUp) -> Int { trail.size.ceil_div(warm_up.parts) }

fn after_warm_up(trail: [Int], warm_up: WarmUp) -> [Int] { trail[warm_up_size(trail, warm_up)..] }

// A trail's first place is its start, which no step led to.
fn steps_in_warm_up(trail: [Int], warm_up: WarmUp) -> [Int] {
  trail[1..warm_up_size(trail, warm_up)]
}
