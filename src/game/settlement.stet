// Settling a week: award the highest valid bid, check the rest again, and continue.
import ./ledger { Bid, Ledger, Move, Obstacle }

// A bid that failed. `cause` is the move that made it invalid, or none if it never was valid.
pub data Loss { bid: Bid, obstacle: Obstacle, cause: Move? }

// The moves are in the order that they were awarded.
pub data Outcome { moves: List<Move>, losses: List<Loss> }

pub fn settle(edit ledger: Ledger, bids: [Bid]) -> Outcome {
  claim terminates
  claim never panics
  claim ledger.allowance == old ledger.allowance and ledger.roster_limit == old ledger.roster_limit
  claim identical(ledger.gains, old ledger.gains) and ledger.on_hold == old ledger.on_hold

  // Every bid either wins or fails, and none is made up.
  claim every bid: Bid {
    bids.count(it => it == bid)
      == result.moves.count(it => it.bid == bid) + result.losses.count(it => it.bid == bid)
  }

  // Higher bids are awarded first, and a valid bid only fails because of one that's at least as
  // high, and that fits the reason which is given.
  claim every i in 1..result.moves.size {
    result.moves[i - 1].bid.amount >= result.moves[i].bid.amount
  }

  claim every loss in result.losses { is_fair(loss, result.moves, old ledger) }

  // The move that's blamed for a loss is the one that ruled it out.
  claim every loss in result.losses { is_rightly_blamed(loss, result.moves, old ledger) }

  // Each move awards the highest bid that's still valid, until none is left.
  claim every i, move in result.moves {
    is_highest(move.bid, still_valid(bids, old ledger, result.moves[..i]))
  }

  claim still_valid(bids, old ledger, result.moves).is_empty()

  // Of equal bids, that of the team with the best priority at that moment goes first. If that team
  // has several, it's the earliest in `bids`.
  claim every i, move in result.moves {
    is_first_of_equals(
      move.bid,
      still_valid(bids, old ledger, result.moves[..i]),
      priority_after(old ledger.priority, result.moves[..i]),
    )
  }

  // The winner of a tie moves to the back, and nothing else changes the priority.
  claim every i, move in result.moves {
    move.won_tie == is_tied(move.bid, still_valid(bids, old ledger, result.moves[..i]))
  }

  claim ledger.priority == priority_after(old ledger.priority, result.moves)

  // No team drops out of the priority.
  claim every team in old ledger.priority { ledger.priority.has(team) }

  // A team pays exactly its winning bids.
  claim every team: Text {
    ledger.spent(team) == (old ledger).spent(team) + paid_by(team, result.moves)
  }

  // A winner gets an athlete whom nobody owned, and still has them at the end.
  claim every move in result.moves {
    not (old ledger).owners.has(move.bid.athlete)
      and ledger.owners.get(move.bid.athlete) == move.bid.team
  }

  // Nobody wins an athlete whom a trade has dropped this week.
  claim every move in result.moves { not (old ledger).on_hold.has(move.bid.athlete) }

  // Nobody loses an athlete whom they didn't name in a winning bid.
  claim every athlete, team in (old ledger).owners {
    ledger.owners.get(athlete) == team or is_dropped_by(team, athlete, result.moves)
  }

  // Nobody gains an athlete whom they didn't win.
  claim every athlete, team in ledger.owners {
    (old ledger).owners.get(athlete) == team
      or any move in result.moves { move.bid.athlete == athlete }
  }

  var moves = List<Move>()
  var (waiting, losses) = recheck(bids, ledger, none)
  while best_bid(waiting, ledger) is some(position) {
    decreases waiting.size
    invariant ledger.allowance == old ledger.allowance
      and ledger.roster_limit == old ledger.roster_limit
    invariant identical(ledger.gains, old ledger.gains) and ledger.on_hold == old ledger.on_hold
    invariant every bid in waiting {
      ledger.obstacle(bid) is none and (old ledger).obstacle(bid) is none
    }

    invariant every bid: Bid {
      bids.count(it => it == bid)
        == moves.count(it => it.bid == bid)
          + losses.count(it => it.bid == bid)
          + waiting.count(it => it == bid)
    }

    invariant every move in moves {
      every bid in waiting { move.bid.amount >= bid.amount }
    }

    invariant every i in 1..moves.size { moves[i - 1].bid.amount >= moves[i].bid.amount }
    invariant every loss in losses { is_fair(loss, moves, old ledger) }
    invariant every team: Text {
      ledger.spent(team) == (old ledger).spent(team) + paid_by(team, moves)
    }

    invariant every move in moves {
      not (old ledger).owners.has(move.bid.athlete)
        and ledger.owners.get(move.bid.athlete) == move.bid.team
    }

    invariant every athlete, team in (old ledger).owners {
      ledger.owners.get(athlete) == team or is_dropped_by(team, athlete, moves)
    }

    invariant every athlete, team in ledger.owners {
      (old ledger).owners.get(athlete) == team or any move in moves { move.bid.athlete == athlete }
    }

    invariant every team: Text {
      ledger.roster_size(team) == (old ledger).roster_size(team) + spots_filled_by(team, moves)
    }

    invariant every loss in losses { is_rightly_blamed(loss, moves, old ledger) }
    invariant every team in old ledger.priority { ledger.priority.has(team) }
    invariant waiting == still_valid(bids, old ledger, moves)
    invariant every i, move in moves {
      is_highest(move.bid, still_valid(bids, old ledger, moves[..i]))
    }

    invariant ledger.priority == priority_after(old ledger.priority, moves)
    invariant every i, move in moves {
      is_first_of_equals(
        move.bid,
        still_valid(bids, old ledger, moves[..i]),
        priority_after(old ledger.priority, moves[..i]),
      )
    }

    invariant every i, move in moves {
      move.won_tie == is_tied(move.bid, still_valid(bids, old ledger, moves[..i]))
    }

    spec contenders = waiting
    spec earlier = moves
    bid = waiting.remove(position)
    move = Move { bid, won_tie: waiting.any(other => are_tied(bid, other)) }
    prove is_first_of_equals(move.bid, contenders, ledger.priority)
    ledger.record(move)
    (remaining, ruled_out) = recheck(waiting, ledger, move)
    prove every loss in ruled_out { explains(move.bid, loss) }
    spec awarded = move
    moves.push(move)
    prove moves[..earlier.size] == earlier and moves[earlier.size] == awarded
    prove every loss in ruled_out { is_ruled_out_by(loss, awarded, old ledger, earlier) }
    prove every loss in ruled_out { is_rightly_blamed(loss, moves, old ledger) }
    prove every loss in losses { is_rightly_blamed(loss, moves, old ledger) } by {
      blame_lasts(loss, old ledger, earlier, awarded)
    }

    losses.extend(ruled_out)
    prove every other in waiting {
      (ledger.obstacle(other) is none) == is_valid_after(other, old ledger, moves)
    }

    proof invalid_bid_is_not_missed(contenders, position, old ledger, moves)
    proof never_valid_again(bids, old ledger, earlier, awarded)
    waiting = remaining
  }

  Outcome { moves, losses }
}

// Returns the position of the bid to award next.
fn best_bid(bids: [Bid], ledger: Ledger) -> Int? {
  claim (result is none) == bids.is_empty()
  claim if result is some(chosen) {
    0 <= chosen < bids.size and every bid in bids {
      bid.amount < bids[chosen].amount
        or (bid.amount == bids[chosen].amount
          and ledger.rank(bids[chosen].team) <= ledger.rank(bid.team))
    }
  }

  claim if result is some(chosen) {
    every bid in bids[..chosen] {
      bid.team != bids[chosen].team or bid.amount != bids[chosen].amount
    }
  }

  if bids.is_empty() { return none }
  var best = 0
  for position in 1..bids.size {
    if beats(bids[position], bids[best], ledger) { best = position }
  }

  best
}

fn beats(bid: Bid, other: Bid, ledger: Ledger) -> Bool {
  if bid.amount != other.amount { return bid.amount > other.amount }
  ledger.rank(bid.team) < ledger.rank(other.team)
}

fn are_tied(bid: Bid, other: Bid) -> Bool {
  other.team != bid.team and other.athlete == bid.athlete and other.amount == bid.amount
}

// Parts the bids that are still valid from those that `cause` has ruled out.
fn recheck(bids: [Bid], ledger: Ledger, cause: Move?) -> (List<Bid>, List<Loss>) {
  claim result.0 == bids.filter(bid => ledger.obstacle(bid) is none)
  claim every loss in result.1 {
    loss.cause == cause and ledger.obstacle(loss.bid) == loss.obstacle
  }

  claim every bid: Bid {
    bids.count(it => it == bid)
      == result.0.count(it => it == bid) + result.1.count(it => it.bid == bid)
  }

  claim every loss in result.1 { bids.has(loss.bid) }

  var valid = List<Bid>(), losses = List<Loss>()
  for bid in bids {
    match ledger.obstacle(bid) {
      some(obstacle) => losses.push(Loss { bid, obstacle, cause })
      none => valid.push(bid)
    }
  }

  (valid, losses)
}

// ## What the claims mean

// The bids that could still win after `moves`, in the order that they were given.
spec fn still_valid(bids: [Bid], opening: Ledger, moves: [Move]) -> [Bid] {
  bids.filter(bid => is_valid_after(bid, opening, moves))
}

spec fn is_valid_after(bid: Bid, opening: Ledger, moves: [Move]) -> Bool {
  has_room = match bid.drop {
    some(drop) => not is_dropped_by(bid.team, drop, moves)
    none => opening.roster_size(bid.team) + spots_filled_by(bid.team, moves) < opening.roster_limit
  }

  opening.obstacle(bid) is none
    and every move in moves { move.bid.athlete != bid.athlete }
    and paid_by(bid.team, moves) + bid.amount <= opening.left(bid.team)
    and has_room
}

spec fn is_highest(winner: Bid, valid: [Bid]) -> Bool {
  valid.has(winner) and every other in valid { other.amount <= winner.amount }
}

spec fn is_first_of_equals(winner: Bid, valid: [Bid], priority: [Text]) -> Bool {
  valid.first_where(own => own.team == winner.team and own.amount == winner.amount) == winner
    and every other in valid {
      if other.amount == winner.amount { not is_ahead(other.team, winner.team, priority) }
    }
}

spec fn is_ahead(team: Str, other: Str, priority: [Text]) -> Bool {
  any place in 0..priority.size {
    priority[place] == team and every up_to in 0..=place { priority[up_to] != other }
  }
}

spec fn is_tied(winner: Bid, valid: [Bid]) -> Bool {
  any rival in valid {
    rival.team != winner.team and rival.athlete == winner.athlete and rival.amount == winner.amount
  }
}

spec fn priority_after(opening: [Text], moves: [Move]) -> [Text] {
  last = moves.last() else return opening
  earlier = priority_after(opening, moves[..moves.size - 1])
  if last.won_tie {
    earlier.filter(team => team != last.bid.team) + [last.bid.team]
  } else {
    earlier
  }
}

spec fn is_fair(loss: Loss, moves: [Move], opening: Ledger) -> Bool {
  cause = loss.cause else return opening.obstacle(loss.bid) == loss.obstacle
  moves.has(cause) and cause.bid.amount >= loss.bid.amount and explains(cause.bid, loss)
}

spec fn is_rightly_blamed(loss: Loss, moves: [Move], opening: Ledger) -> Bool {
  loss.cause is none or any i, move in moves {
    loss.cause == move and is_ruled_out_by(loss, move, opening, moves[..i])
  }
}

spec fn is_ruled_out_by(loss: Loss, move: Move, opening: Ledger, earlier: [Move]) -> Bool {
  (team, so_far) = (loss.bid.team, earlier + [move])
  is_valid_after(loss.bid, opening, earlier) and match loss.obstacle {
    :over_allowance(left) => left == opening.left(team) - paid_by(team, so_far)
    :roster_full =>
      opening.roster_size(team) + spots_filled_by(team, so_far) >= opening.roster_limit
    :athlete_taken | :drop_gone => true
    :on_hold => false
  }
}

// A rival can only take the athlete. Any other reason comes from one of the team's own wins.
spec fn explains(winner: Bid, loss: Loss) -> Bool {
  match loss.obstacle {
    :athlete_taken => winner.athlete == loss.bid.athlete
    :over_allowance(left) => winner.team == loss.bid.team and left < loss.bid.amount
    :drop_gone =>
      winner.team == loss.bid.team and winner.drop == loss.bid.drop and winner.drop is not none
    :roster_full => winner.team == loss.bid.team and loss.bid.drop is none
    :on_hold => false
  }
}

spec fn paid_by(team: Str, moves: [Move]) -> Int {
  moves.sum(move => if move.bid.team == team { move.bid.amount } else { 0 })
}

spec fn is_dropped_by(team: Str, athlete: Int, moves: [Move]) -> Bool {
  any move in moves { move.bid.team == team and move.bid.drop == athlete }
}

spec fn spots_filled_by(team: Str, moves: [Move]) -> Int {
  moves.count(move => move.bid.team == team and move.bid.drop is none)
}

// ## Lemmas

// A team that has just won a tie is behind every other, so it would lose the next.
pub proof fn winning_a_tie_costs_the_next(opening: [Text], moves: [Move], tie: Move, rival: Text) {
  require tie.won_tie and rival != tie.bid.team and priority_after(opening, moves).has(rival)
  claim is_ahead(rival, tie.bid.team, priority_after(opening, moves + [tie]))
}

// This is why a bid that has failed needn't be checked again.
proof fn never_valid_again(bids: [Bid], opening: Ledger, moves: [Move], next: Move) {
  claim still_valid(still_valid(bids, opening, moves), opening, moves + [next])
    == still_valid(bids, opening, moves + [next])
}

proof fn blame_lasts(loss: Loss, opening: Ledger, moves: [Move], next: Move) {
  require is_rightly_blamed(loss, moves, opening)
  claim is_rightly_blamed(loss, moves + [next], opening)
}

proof fn invalid_bid_is_not_missed(bids: [Bid], position: Int, opening: Ledger, moves: [Move]) {
  require 0 <= position < bids.size and not is_valid_after(bids[position], opening, moves)
  claim still_valid(bids[..position] + bids[position + 1..], opening, moves)
    == still_valid(bids, opening, moves)

  prove bids == bids[..position] + [bids[position]] + bids[position + 1..]
}
