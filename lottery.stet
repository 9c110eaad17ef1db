// Shares out consecutively numbered tickets among a fixed group of holders. Changing what someone
// holds and finding a ticket's holder both take logarithmic time.

pub type Lottery {
  pub readonly holdings: List<Size>,

  // A Fenwick tree: sums[i - 1] totals the last `lowest_bit(i)` items of holdings[..i].
  sums: List<Int>,
  pub readonly total: Int,
}
  claim @total == @holdings.sum()

// A ticket's holder, and which of their own tickets it is, counting from 0.
pub data Winner { holder: Int, offset: Int }

// Nobody holds a ticket at first.
pub fn Lottery.new(holders: Size) -> Lottery {
  Lottery { holdings: List.filled(holders, 0), sums: List.filled(holders, 0), total: 0 }
}

pub fn Lottery.set(edit self, holder: Int, tickets: Size) {
  claim 0 <= holder < (old @holdings).size
    and @holdings == (old @holdings).with_item_at(holder, tickets)

  change = tickets - @holdings[holder]
  @holdings[holder] = tickets
  @total += change

  var end = holder + 1
  while end <= @sums.size {
    @sums[end - 1] += change
    end += lowest_bit(end)
  }
}

pub fn Lottery.winner(self, ticket: Int) -> Winner {
  require 0 <= ticket < @total

  var span = 1
  while span * 2 <= @sums.size { span *= 2 }

  var holder = 0, offset = ticket
  while span > 0 {
    if holder + span <= @sums.size and @sums[holder + span - 1] <= offset {
      holder += span
      offset -= @sums[holder - 1]
    }

    span /= 2
  }

  Winner { holder, offset }
}

fn lowest_bit(n: Int) -> Int { n & -n }
