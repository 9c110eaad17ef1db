// Lemmas about what a search has found.
part of search

proof fn Search.has_found_all<Node: Key + Copy + Owned>(self, chart: Chart<Node>) {
  require @start_count <= chart.listings.size, @is_true_to(chart), @places_done == @found.size
  claim chart.is_explored(@start_count)

  prove every start in 0..@start_count { chart.is_explored_from(start) } by {
    chart.spreads(
      chart.listings.key_at(start),
      node => chart.listings.position(node) is some(place) and @found.has(place),
    )
  }
}

pub proof fn Search.stays_true<Node: Key + Copy + Owned>(
  self,
  earlier: Chart<Node>,
  chart: Chart<Node>,
) {
  require @is_true_to(earlier), earlier.listings.size <= chart.listings.size
  require every place in 0..earlier.listings.size {
    chart.listings.key_at(place) == earlier.listings.key_at(place)
      and identical(chart.listings.value_at(place), earlier.listings.value_at(place))
  }

  require every from: Int {
    every to: Int {
      if earlier.joins_places(from, to) { chart.joins_places(from, to) }
    }
  }

  claim @is_true_to(chart)
}
