// Searches outward from the starts for a node that's still to be looked up. Answers never change,
// so each call carries on from where the last one stopped, and all of them together read the chart
// just once. Unlike `Chart.pieces`, it can't say which of the starts have nothing left to find.
part proofs/search

import ./chart { Chart }

pub type Search {
  pub readonly start_count: Size,

  // The starts, and then the places that have been found to be joined to them.
  found: Set<Int>,

  // How many of those it's done with, and how many neighbors of the next one.
  places_done: Size = 0,
  neighbors_done: Size = 0,
}

pub fn Search.new(start_count: Size) -> Search {
  Search { start_count, found: Set.of(List.filled_by(start_count, start => start)) }
}

// Whether a reachable node has a neighbor that's still to be looked up.
pub fn Search.finds_more<Node: Key + Copy + Owned>(edit self, chart: Chart<Node>) -> Bool {
  proved require @start_count <= chart.listings.size and @is_true_to(chart)
  claim @is_true_to(chart) and @start_count == old @start_count
  claim result == not chart.is_explored(@start_count)
  claim terminates

  while @places_done < @found.size {
    decreases chart.listings.size - @places_done
    invariant @is_true_to(chart)

    proof pigeonhole_in_range(@found.keys(), place => place, 0, chart.listings.size)
    place = @found.key_at(@places_done)
    proof if place < @start_count { chart.reaches_a_start(@start_count, place) }
    neighbors = chart.listings.value_at(place).neighbors
    while @neighbors_done < neighbors.size {
      decreases neighbors.size - @neighbors_done
      invariant @is_true_to(chart)
        and @places_done < @found.size
        and @found.key_at(@places_done) == place

      other = chart.listings.position(neighbors.key_at(@neighbors_done)) else return true
      if chart.lists(other, place) {
        proof chart.reaches_one_further(@start_count, place, other)
        @found.add(other)
      }

      @neighbors_done += 1
    }

    @places_done += 1
    @neighbors_done = 0
  }

  proof @has_found_all(chart)
  false
}

// Whether it has found only what's reachable, and has missed nothing in what it's done with.
pub spec fn Search.is_true_to<Node: Key + Copy + Owned>(self, chart: Chart<Node>) -> Bool {
  @places_done <= @found.size
    and (every start in 0..@start_count { @found.has(start) })
    and (every place in @found {
      0 <= place < @start_count or chart.reaches(@start_count, place)
    })
    and (every at in 0..@places_done {
      place = @found.key_at(at)
      chart.has_place(place) and every to: Node {
        if chart.has_link(chart.listings.key_at(place), to) { @has_followed(chart, place, to) }
      }
    })
    and if @neighbors_done > 0 {
      @places_done < @found.size and {
        place = @found.key_at(@places_done)
        chart.has_place(place)
          and @neighbors_done <= chart.link_count(place)
          and every at in 0..@neighbors_done {
            @has_followed(chart, place, chart.listings.value_at(place).neighbors.key_at(at))
          }
      }
    }
}

// Whether a place's neighbor has been looked up, and has been found if it lists the place back.
spec fn Search.has_followed<Node: Key + Copy + Owned>(
  self,
  chart: Chart<Node>,
  place: Int,
  to: Node,
) -> Bool {
  chart.listings.position(to) is some(other)
    and chart.has_place(place)
    and if chart.has_link(to, chart.listings.key_at(place)) { @found.has(other) }
}
