// Adds the estimates to a report, and spells out what `Survey.report` claims of it.
part of graphwalk

// `report` has only what the answers show for certain, and `pieces` hold all of the starts.
fn Survey.add_estimates(self, edit report: Report<Node>, pieces: [Piece]) {
  reachable = regions.of(@chart, @walk, pieces, @options.min_repeats)
  report.size = regions.total_size(reachable, @options.min_repeats)
  report.repeats = regions.fewest_repeats(reachable) else 0

  // The starts alone aren't a sample of anything.
  is_exact = report.size is :exact(_)
  if @walk.steps == 0 and not is_exact { return }

  estimates = regions.shares_of(@chart, reachable)
  report.ranges = ranges.of(@chart, @walk, reachable, estimates, report.size, report.nodes_known)
  report.shares = estimates
  if is_exact { return }

  was_stuck = not @walk.traps.ever_stuck.is_empty()
  report.cautions = cautions.of(reachable, @ending == :step_limit, was_stuck)
}

// It lists every link that the answers show to run only one way, and no other.
spec fn Survey.has_true_links(self, report: Report<Node>) -> Bool {
  (every link in report.one_way_links { @chart.runs_one_way(link.from, link.to) })
    and every from: Node {
      every to: Node {
        if @chart.runs_one_way(from, to) { report.one_way_links.has(Link { from, to }) }
      }
    }
}

spec fn Survey.has_true_counts(self, report: Report<Node>) -> Bool {
  report.groups == @chart.group_count(@starts.size) and report.nodes_known == @known_count()
}

// The size is exact just when the graph is explored. Until then, it goes by the repeats.
spec fn Survey.has_due_size(self, report: Report<Node>) -> Bool {
  match report.size {
    :exact(count) =>
      @is_explored() and count == @chart.reached_count(@starts.size) and count == report.nodes_known
    :estimated(_) => not @is_explored() and report.repeats >= @options.min_repeats
    :withheld => not @is_explored() and report.repeats < @options.min_repeats
  }
}

// No trait or link count is reported unless a reachable node has it.
spec fn Survey.has_reachable_shares(self, report: Report<Node>) -> Bool {
  found = report.shares else return true
  (every name, _ in found.traits {
    any place in 0..@chart.listings.size {
      @chart.reaches(@starts.size, place) and @chart.has_trait(place, name)
    }
  })
    and every row in found.link_counts {
      any place in 0..@chart.listings.size {
        @chart.reaches(@starts.size, place) and @chart.link_count(place) == row.links
      }
    }
}

// The ranges go with the report's own estimates, and have nothing in doubt once it's exact.
spec fn Survey.has_own_ranges(self, report: Report<Node>) -> Bool {
  given = report.ranges else return report.shares is none
  found = report.shares else return false
  identical(given.estimates, found)
    and given.doubts.is_empty() == @is_explored()
    and (given.size is none) == (report.size is :withheld)
}

// The size's range starts no lower than the nodes known, and lacks a top just when starts are few.
spec fn has_sound_size_range<Node: Key + Copy + Owned>(report: Report<Node>) -> Bool {
  given = report.ranges else return true
  range = given.size else return true
  (range.high is none) == report.cautions.has(:few_starts)
    and not (range.low < F64(report.nodes_known))
}

// The cautions are the true ones, once each and in order.
spec fn Survey.has_true_cautions(self, report: Report<Node>) -> Bool {
  listed = report.cautions
  if report.shares is none or @is_explored() { return listed.is_empty() }

  listed.has(:step_limit) == (@ending == :step_limit)
    and listed.has(:stuck) == (@walk.traps.ever_stuck.size > 0)
    and every at in 1..listed.size { Int(listed[at - 1]) < Int(listed[at]) }
}

// Starts are only taken for joined if they are.
spec fn Survey.are_truly_joined(self, counted: [Region]) -> Bool {
  every region in counted {
    if region.is_joined() { @chart.joins_all(region.places) }
  }
}

// Only reachable nodes go into a size, and none is estimated while any region is in parts that
// aren't known to be joined.
spec fn Survey.can_be_sized(self, counted: [Region], min_repeats: Int) -> Bool {
  (every region in counted { region.is_within_reach(@chart, @starts.size) })
    and if regions.total_size(counted, min_repeats) is :estimated(_) {
      every region in counted { @chart.joins_all(region.places) }
    }
}

spec fn Survey.are_reachable(self, counted: [Weighted]) -> Bool {
  every node in counted { @chart.reaches(@starts.size, node.place) }
}
