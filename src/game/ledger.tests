// Each team has $100 and room for three. In order of priority, Ann has athletes 1 and 2, Bo has 3
// and 4, and Cy has 5. The rest are free.
pub fn sample_ledger() -> Ledger {
  var ledger = Ledger(100, 3, ["ann", "bo", "cy"])
  for i, team in ["ann", "ann", "bo", "bo", "cy"] {
    ledger.record(Move { bid: Bid { team, athlete: i + 1, amount: 0 } })
  }

  ledger
}

test "a move charges its team, and swaps the athlete in" {
  var ledger = sample_ledger()
  ledger.record(Move { bid: Bid { team: "ann", athlete: 10, amount: 30, drop: 1 } })
  expect ledger.roster("ann").sorted() == [2, 10]
  expect ledger.left("ann") == 70 and ledger.left("bo") == 100
  expect ledger.rank("ann") == 1
}

test "the winner of a tie goes to the back, and the others keep their order" {
  var ledger = sample_ledger()
  ledger.record(Move { bid: Bid { team: "ann", athlete: 10, amount: 5 }, won_tie: true })
  expect ["ann", "bo", "cy"].map(team => ledger.rank(team)) == [3, 1, 2]
}

test "each kind of invalid bid has its own obstacle" {
  var ledger = sample_ledger()
  ledger.record(Move { bid: Bid { team: "ann", athlete: 10, amount: 30 } })
  valid = Bid { team: "ann", athlete: 11, amount: 70, drop: 1 }
  expect ledger.obstacle(valid) is none
  expect ledger.obstacle(Bid { ..valid, athlete: each(2, 3) }) == :athlete_taken
  expect ledger.obstacle(Bid { ..valid, amount: 71 }) == :over_allowance(70)
  expect ledger.obstacle(Bid { ..valid, drop: each(3, 12) }) == :drop_gone
  expect ledger.obstacle(Bid { ..valid, drop: none }) == :roster_full
}
