import ./ledger { Dollars, sample_ledger }

fn bid_of(team: Str, athlete: Int, amount: Dollars, drop: Int? = none) -> Bid {
  Bid { team, athlete, amount, drop }
}

fn settled(bids: [Bid]) -> (Outcome, Ledger) {
  var ledger = sample_ledger()
  outcome = settle(edit ledger, bids)
  (outcome, ledger)
}

fn winners(outcome: Outcome) -> List<Text> {
  outcome.moves.map(move => "{move.bid.team} {move.bid.athlete}")
}

test "a week with no bids changes nothing" {
  expect settled([]) == (Outcome { moves: [], losses: [] }, sample_ledger())
}

test "the highest bid wins whatever its priority, and nobody moves to the back" {
  (low, high) = (bid_of("ann", 10, 20), bid_of("bo", 10, 21))
  (outcome, ledger) = settled([copy low, copy high])
  expect outcome.moves == [Move { bid: high }]
  expect outcome.losses == [Loss { bid: low, obstacle: :athlete_taken, cause: Move { bid: high } }]
  expect ledger.left("bo") == 79 and ledger.left("ann") == 100
  expect ledger.priority == ["ann", "bo", "cy"]
}

test "winning one tie loses the next" {
  (outcome, ledger) = settled([
    bid_of("bo", 11, 5), bid_of("ann", 11, 5, 1), bid_of("bo", 10, 9), bid_of("ann", 10, 9),
  ])
  expect winners(outcome) == ["ann 10", "bo 11"]
  expect ledger.priority == ["cy", "ann", "bo"]
}

test "an equal bid that's no longer valid doesn't make a tie" {
  (outcome, ledger) = settled([bid_of("ann", 10, 30), bid_of("cy", 10, 30), bid_of("cy", 11, 80)])
  expect winners(outcome) == ["cy 11", "ann 10"]
  expect ledger.priority == ["ann", "bo", "cy"]
}

test "an athlete goes to a lower bid if the higher one can no longer be paid" {
  (outcome, _) = settled([bid_of("cy", 10, 60), bid_of("cy", 11, 41), bid_of("bo", 11, 0)])
  expect winners(outcome) == ["cy 10", "bo 11"]
  expect outcome.losses.map(loss => loss.obstacle) == [:over_allowance(40)]
}

test "a team can spend its last dollar" {
  (outcome, ledger) = settled([bid_of("cy", 10, 60), bid_of("cy", 11, 40)])
  expect outcome.losses.is_empty() and ledger.left("cy") == 0
}

test "an athlete is dropped once, and an open spot is filled once" {
  (outcome, ledger) = settled([
    bid_of("ann", 10, 9, 1), bid_of("ann", 11, 8, 1), bid_of("ann", 12, 7), bid_of("ann", 13, 6),
  ])
  expect outcome.losses.map(loss => loss.obstacle) == [:drop_gone, :roster_full]
  expect ledger.roster("ann").sorted() == [2, 10, 12]
}

test "a team's equal bids go in its own order" {
  expect winners(settled([bid_of("ann", 11, 5), bid_of("ann", 10, 5)]).0) == ["ann 11"]
}

test "an athlete can't be won in the week that they're dropped" {
  expect winners(settled([bid_of("ann", 10, 9, 1), bid_of("bo", 1, 5)]).0) == ["ann 10"]
}

// ## A plain model
// It shares no code with the ledger. The teams stand in a queue, and it calls out each price from
// the top, starting over after every sale.

data ModelTeam { name: Text, money: Int = 100, roster: List<Int> }

fn can_win(queue: [ModelTeam], bid: Bid) -> Bool {
  team = queue.first_where(it => it.name == bid.team) else return false
  has_room = if bid.drop is some(drop) {
    drop <= 5 and team.roster.has(drop)
  } else {
    team.roster.size < 3
  }

  is_free = bid.athlete > 5 and not queue.any(it => it.roster.has(bid.athlete))
  is_free and has_room and bid.amount <= team.money
}

fn next_sale(queue: [ModelTeam], bids: [Bid]) -> (Int, Bid)? {
  for price in reverse 0..=125 {
    for place, team in queue {
      for bid in bids {
        if bid.amount == price and bid.team == team.name and can_win(queue, bid) {
          return (place, bid)
        }
      }
    }
  }

  none
}

fn model(bids: [Bid]) -> (List<Bid>, List<ModelTeam>) {
  var sales = List<Bid>()
  var queue: List<ModelTeam> = [
    ModelTeam { name: "ann", roster: [1, 2] },
    ModelTeam { name: "bo", roster: [3, 4] },
    ModelTeam { name: "cy", roster: [5] },
  ]
  while next_sale(queue, bids) is some((place, sale)) {
    equals = bids.filter(bid => (bid.athlete, bid.amount) == (sale.athlete, sale.amount))
    was_tied = equals.any(bid => bid.team != sale.team and can_win(queue, bid))
    queue[place].money -= sale.amount
    queue[place].roster.retain(athlete => athlete != sale.drop)
    queue[place].roster.push(sale.athlete)
    if was_tied { queue.push(queue.remove(place)) }
    sales.push(sale)
  }

  (sales, queue)
}

test "settling agrees with the model" (drawn: List<(u8, u8, u8, u8?)>) {
  // There are few athletes and prices, so that ties and clashes are common.
  bids = drawn.map(((team, athlete, price, drop)) => Bid {
    team: ["ann", "bo", "cy"][team % 3],
    athlete: 10 - athlete % 6,
    amount: [25, 50, 0, 25, 75, 125][price % 6],
    drop: drop.map(it => Int(it % 6) + 1),
  })

  ((outcome, ledger), (sales, queue)) = (settled(bids), model(bids))
  expect outcome.moves.map(move => move.bid) == sales
  expect outcome.losses.size == bids.size - sales.size
  expect ledger.priority == queue.map(team => team.name)
  for team in queue {
    expect ledger.left(team.name) == team.money
    expect ledger.roster(team.name).sorted() == team.roster.sorted()
  }
}
