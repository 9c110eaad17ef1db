type Tickets = Int where 0 <= it <= 5

test "each ticket goes where a plain list of them says" (extra: u8, changes: List<(u8, Tickets)>) {
  holders = 1 + Int(extra) % 20
  var lottery = Lottery.new(holders), holdings = List.filled(holders, 0)
  for (pick, tickets) in changes {
    lottery.set(Int(pick) % holders, tickets)
    holdings[Int(pick) % holders] = tickets

    var expected = List<Winner>()
    for holder, count in holdings {
      for offset in 0..count { expected.push(Winner { holder, offset }) }
    }

    expect List.filled_by(lottery.total, ticket => lottery.winner(ticket)) == expected
  }
}
