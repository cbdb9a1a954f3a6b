// Each team has $100 and room for three. In order of priority, Ann has athletes 1 and 2, Bo has 3
// and 4, and Cy has 5. The rest are free.
pub fn sample_ledger() -> Ledger {
  var ledger = Ledger(100, 3, ["ann", "bo", "cy"])
  for i, team in ["ann", "ann", "bo", "bo", "cy"] {
    ledger.record(Move { bid: Bid { team, athlete: i + 1, amount: 0 } })
  }

  ledger
}

test "a move charges its team, and swaps the athlete in" {
  var ledger = sample_ledger()
  ledger.record(Move { bid: Bid { team: "ann", athlete: 10, amount: 30, drop: 1 } })
  expect ledger.roster("ann").sorted() == [2, 10]
  expect ledger.left("ann") == 70 and ledger.left("bo") == 100
  expect ledger.rank("ann") == 1
}

test "the winner of a tie goes to the back, and the others keep their order" {
  var ledger = sample_ledger()
  ledger.record(Move { bid: Bid { team: "ann", athlete: 10, amount: 5 }, won_tie: true })
  expect ["ann", "bo", "cy"].map(team => ledger.rank(team)) == [3, 1, 2]
}

test "each kind of invalid bid has its own obstacle" {
  var ledger = sample_ledger()
  ledger.record(Move { bid: Bid { team: "ann", athlete: 10, amount: 30 } })
  valid = Bid { team: "ann", athlete: 11, amount: 70, drop: 1 }
  expect ledger.obstacle(valid) is none
  expect ledger.obstacle(Bid { ..valid, athlete: each(2, 3) }) == :athlete_taken
  expect ledger.obstacle(Bid { ..valid, amount: 71 }) == :over_allowance(70)
  expect ledger.obstacle(Bid { ..valid, drop: each(3, 12) }) == :drop_gone
  expect ledger.obstacle(Bid { ..valid, drop: none }) == :roster_full
}

// ## Trades

// Ann gives 1 and $30, and Bo gives 3.
const swap = Trade {
  sender: Side { team: "ann", gives: [1], pays: 30 },
  receiver: Side { team: "bo", gives: [3] },
}

test "a trade moves its athletes and dollars, so a team can spend more than it started with" {
  var ledger = sample_ledger()
  ledger.exchange(swap)
  expect ["ann", "bo", "cy"].map(team => ledger.roster(team).sorted()) == [[2, 3], [1, 4], [5]]
  expect ["ann", "bo", "cy"].map(team => ledger.left(team)) == [70, 130, 100]
  expect ledger.priority == sample_ledger().priority
  expect ledger.obstacle(Bid { team: "bo", athlete: 10, amount: 131 }) == :over_allowance(130)
  ledger.record(Move { bid: Bid { team: "bo", athlete: 10, amount: 130 } })
  expect ledger.left("bo") == 0
}

fn flaw_of(sender: Side = swap.sender, receiver: Side = swap.receiver) -> Flaw? {
  sample_ledger().trade_flaw(Trade { sender, receiver })
}

test "each kind of invalid trade has its own flaw" {
  (ann, bo) = (Side { team: "ann" }, Side { team: "bo" })
  expect flaw_of() is none and flaw_of(sender: ann) is none and flaw_of(receiver: bo) is none
  expect flaw_of(receiver: Side { ..ann, gives: [2] }) == :one_team
  expect flaw_of(sender: Side { ..ann, pays: 10 }, receiver: bo) == :no_athletes
  expect flaw_of(receiver: Side { ..bo, gives: [3, 4, 5, 6] }) == :too_many_athletes
  expect flaw_of(receiver: Side { ..bo, pays: 1 }) == :both_pay
  expect flaw_of(sender: Side { ..ann, gives: [1, 1] }) == :named_twice
  expect flaw_of(sender: Side { ..ann, gives: [10] }) == :not_owned("ann", 10)
  expect flaw_of(receiver: Side { ..bo, gives: [3, 5] }) == :not_owned("bo", 5)
  expect flaw_of(sender: Side { ..ann, pays: 100 }) is none
  expect flaw_of(sender: Side { ..ann, pays: 101 }) == :too_poor("ann", 100)
  expect flaw_of(sender: Side { ..swap.sender, drops: [2] }) == :wrong_drops("ann", 0)
}

test "a team drops just enough of its own athletes, who are on hold until the next week" {
  (gift, bo) = (Side { team: "ann", gives: [1, 2] }, Side { team: "bo" })
  expect sample_ledger().offer_flaw(Trade { sender: gift, receiver: bo }) is none
  expect flaw_of(sender: gift, receiver: bo) == :wrong_drops("bo", 1)
  expect flaw_of(sender: gift, receiver: Side { ..bo, drops: [3, 4] }) == :wrong_drops("bo", 1)
  expect flaw_of(sender: gift, receiver: Side { ..bo, drops: [1] }) == :not_owned("bo", 1)

  var ledger = sample_ledger()
  ledger.exchange(Trade { sender: gift, receiver: Side { ..bo, drops: [3] } })
  expect ledger.roster("ann") == [] and ledger.roster("bo").sorted() == [1, 2, 4]
  bid = Bid { team: "cy", athlete: 3, amount: 5 }
  expect ledger.obstacle(bid) == :on_hold
  ledger.end_holds()
  expect ledger.obstacle(bid) is none
}

test "one team can end up with every dollar of the largest league, and spend them" {
  teams = List.filled_by(max_teams, i => "team {i}")
  var ledger = Ledger(1_000, 12, teams)
  for i in 1..teams.size {
    ledger.record(Move { bid: Bid { team: teams[0], athlete: i, amount: 0 } })
    ledger.exchange(Trade {
      sender: Side { team: teams[i], pays: 1_000 },
      receiver: Side { team: teams[0], gives: [i] },
    })
  }

  expect ledger.left(teams[0]) == 12_000 and ledger.left(teams[1]) == 0
  for athlete in 100..112 {
    ledger.record(Move { bid: Bid { team: teams[0], athlete, amount: 1_000 } })
  }

  expect ledger.left(teams[0]) == 0
}
