// Settling a week: award the highest valid bid, check the rest again, and continue.
import ./ledger { Bid, Ledger, Move, Obstacle }

// A bid that failed. `cause` is the move that made it invalid, or none if it never was valid.
pub data Loss { bid: Bid, obstacle: Obstacle, cause: Move? }

// The moves are in the order that they were awarded.
pub data Outcome { moves: List<Move>, losses: List<Loss> }

// Its claims are spelled out below, under "What the claims mean".
pub fn settle(edit ledger: Ledger, bids: [Bid]) -> Outcome {
  claim terminates
  claim never panics
  claim is_each_bid_counted(bids, result.moves, result.losses, [])
  claim still_valid(bids, old ledger, result.moves).is_empty()
  claim are_moves_in_order(bids, old ledger, result.moves)
  claim are_losses_explained(result.losses, result.moves, old ledger)
  claim are_books_kept(ledger, old ledger, result.moves)

  var moves = List<Move>()
  var (waiting, losses) = recheck(bids, ledger, none)
  while best_bid(waiting, ledger) is some(position) {
    decreases waiting.size

    // Each claim holds of the moves so far. The last line only serves the others' proofs.
    invariant is_each_bid_counted(bids, moves, losses, waiting)
    invariant waiting == still_valid(bids, old ledger, moves)
    invariant are_moves_in_order(bids, old ledger, moves)
    invariant are_losses_explained(losses, moves, old ledger)
    invariant are_books_kept(ledger, old ledger, moves)
    invariant is_ready_for_next(waiting, ledger, old ledger, moves)

    spec (contenders, earlier, failed) = (waiting, moves, losses)

    bid = waiting.remove(position)
    move = Move { bid, won_tie: waiting.any(other => are_tied(bid, other)) }
    ledger.record(move)
    (remaining, ruled_out) = recheck(waiting, ledger, move)
    moves.push(move)
    losses.extend(ruled_out)
    waiting = remaining

    proof {
      awarded = moves[earlier.size]
      prove moves[..earlier.size] == earlier and moves == earlier + [awarded]

      // For `are_losses_explained`.
      prove every loss in failed { is_rightly_blamed(loss, moves, old ledger) } by {
        blame_lasts(loss, old ledger, earlier, awarded)
      }

      // For `still_valid`.
      prove every other in contenders {
        (ledger.obstacle(other) is none) == is_valid_after(other, old ledger, moves)
      } by {
        one_more_move(other, old ledger, earlier, awarded)
      }

      invalid_bid_is_not_missed(contenders, position, old ledger, moves)
      never_valid_again(bids, old ledger, earlier, awarded)
    }
  }

  Outcome { moves, losses }
}

// Returns the position of the bid to award next.
fn best_bid(bids: [Bid], ledger: Ledger) -> Int? {
  claim (result is none) == bids.is_empty()
  claim if result is some(chosen) {
    0 <= chosen < bids.size and every bid in bids {
      bid.amount < bids[chosen].amount
        or (bid.amount == bids[chosen].amount
          and ledger.rank(bids[chosen].team) <= ledger.rank(bid.team))
    }
  }

  claim if result is some(chosen) {
    every bid in bids[..chosen] {
      bid.team != bids[chosen].team or bid.amount != bids[chosen].amount
    }
  }

  if bids.is_empty() { return none }
  var best = 0
  for position in 1..bids.size {
    if beats(bids[position], bids[best], ledger) { best = position }
  }

  best
}

fn beats(bid: Bid, other: Bid, ledger: Ledger) -> Bool {
  if bid.amount != other.amount { return bid.amount > other.amount }
  ledger.rank(bid.team) < ledger.rank(other.team)
}

fn are_tied(bid: Bid, other: Bid) -> Bool {
  other.team != bid.team and other.athlete == bid.athlete and other.amount == bid.amount
}

// Parts the bids that are still valid from those that `cause` has ruled out.
fn recheck(bids: [Bid], ledger: Ledger, cause: Move?) -> (List<Bid>, List<Loss>) {
  claim result.0 == bids.filter(bid => ledger.obstacle(bid) is none)
  claim every loss in result.1 {
    loss.cause == cause and ledger.obstacle(loss.bid) == loss.obstacle
  }

  claim every bid: Bid {
    bids.count(it => it == bid)
      == result.0.count(it => it == bid) + result.1.count(it => it.bid == bid)
  }

  claim every loss in result.1 { bids.has(loss.bid) }

  var valid = List<Bid>(), losses = List<Loss>()
  for bid in bids {
    match ledger.obstacle(bid) {
      some(obstacle) => losses.push(Loss { bid, obstacle, cause })
      none => valid.push(bid)
    }
  }

  (valid, losses)
}

// ## What the claims mean

// Every bid either wins, fails or is still waiting, and none is made up.
spec fn is_each_bid_counted(bids: [Bid], moves: [Move], losses: [Loss], waiting: [Bid]) -> Bool {
  every bid: Bid {
    bids.count(it => it == bid)
      == moves.count(it => it.bid == bid)
        + losses.count(it => it.bid == bid)
        + waiting.count(it => it == bid)
  }
}

spec fn are_moves_in_order(bids: [Bid], opening: Ledger, moves: [Move]) -> Bool {
  // Higher bids are awarded first, and each move awards the highest that's still valid.
  are_descending = every i in 1..moves.size { moves[i - 1].bid.amount >= moves[i].bid.amount }
  are_highest = every i, move in moves {
    is_highest(move.bid, still_valid(bids, opening, moves[..i]))
  }

  // Of equal bids, that of the team with the best priority at that moment goes first. If that team
  // has several, it's the earliest in `bids`.
  follow_priority = every i, move in moves {
    is_first_of_equals(
      move.bid,
      still_valid(bids, opening, moves[..i]),
      priority_after(opening.priority, moves[..i]),
    )
  }

  // A move is logged as a tie just when it was one.
  show_ties = every i, move in moves {
    move.won_tie == is_tied(move.bid, still_valid(bids, opening, moves[..i]))
  }

  are_descending and are_highest and follow_priority and show_ties
}

// A valid bid only fails because of one that's at least as high, and that fits the reason which is
// given. The move that's blamed for a loss is the one that ruled it out.
spec fn are_losses_explained(losses: [Loss], moves: [Move], opening: Ledger) -> Bool {
  (every loss in losses { is_fair(loss, moves, opening) })
    and every loss in losses { is_rightly_blamed(loss, moves, opening) }
}

// The ledger has changed just as the moves say.
spec fn are_books_kept(ledger: Ledger, opening: Ledger, moves: [Move]) -> Bool {
  keep_the_rest = ledger.allowance == opening.allowance
    and ledger.roster_limit == opening.roster_limit
    and identical(ledger.gains, opening.gains)
    and ledger.on_hold == opening.on_hold

  // The winner of a tie moves to the back, nothing else changes the priority, and no team drops
  // out.
  keep_priority = ledger.priority == priority_after(opening.priority, moves)
    and every team in opening.priority { ledger.priority.has(team) }

  // A team pays exactly its winning bids.
  charge_winners = every team: Text {
    ledger.spent(team) == opening.spent(team) + paid_by(team, moves)
  }

  // A winner gets an athlete whom nobody owned and no trade has put on hold, and still has them.
  reward_winners = every move in moves {
    not opening.owners.has(move.bid.athlete)
      and not opening.on_hold.has(move.bid.athlete)
      and ledger.owners.get(move.bid.athlete) == move.bid.team
  }

  // Nobody loses an athlete whom they didn't name in a winning bid.
  take_only_drops = every athlete, team in opening.owners {
    ledger.owners.get(athlete) == team or is_dropped_by(team, athlete, moves)
  }

  // Nobody gains an athlete whom they didn't win.
  give_only_wins = every athlete, team in ledger.owners {
    opening.owners.get(athlete) == team or any move in moves { move.bid.athlete == athlete }
  }

  keep_the_rest
    and keep_priority
    and charge_winners
    and reward_winners
    and take_only_drops
    and give_only_wins
}

// The bids that could still win after `moves`, in the order that they were given.
spec fn still_valid(bids: [Bid], opening: Ledger, moves: [Move]) -> [Bid] {
  bids.filter(bid => is_valid_after(bid, opening, moves))
}

spec fn is_valid_after(bid: Bid, opening: Ledger, moves: [Move]) -> Bool {
  has_room = match bid.drop {
    some(drop) => not is_dropped_by(bid.team, drop, moves)
    none => opening.roster_size(bid.team) + spots_filled_by(bid.team, moves) < opening.roster_limit
  }

  opening.obstacle(bid) is none
    and every move in moves { move.bid.athlete != bid.athlete }
    and paid_by(bid.team, moves) + bid.amount <= opening.left(bid.team)
    and has_room
}

spec fn is_highest(winner: Bid, valid: [Bid]) -> Bool {
  valid.has(winner) and every other in valid { other.amount <= winner.amount }
}

spec fn is_first_of_equals(winner: Bid, valid: [Bid], priority: [Text]) -> Bool {
  valid.first_where(own => own.team == winner.team and own.amount == winner.amount) == winner
    and every other in valid {
      if other.amount == winner.amount { not is_ahead(other.team, winner.team, priority) }
    }
}

spec fn is_ahead(team: Str, other: Str, priority: [Text]) -> Bool {
  any place in 0..priority.size {
    priority[place] == team and every up_to in 0..=place { priority[up_to] != other }
  }
}

spec fn is_tied(winner: Bid, valid: [Bid]) -> Bool {
  any rival in valid {
    rival.team != winner.team and rival.athlete == winner.athlete and rival.amount == winner.amount
  }
}

spec fn priority_after(opening: [Text], moves: [Move]) -> [Text] {
  last = moves.last() else return opening
  earlier = priority_after(opening, moves[..moves.size - 1])
  if last.won_tie {
    earlier.filter(team => team != last.bid.team) + [last.bid.team]
  } else {
    earlier
  }
}

spec fn is_fair(loss: Loss, moves: [Move], opening: Ledger) -> Bool {
  cause = loss.cause else return opening.obstacle(loss.bid) == loss.obstacle
  moves.has(cause) and cause.bid.amount >= loss.bid.amount and explains(cause.bid, loss)
}

spec fn is_rightly_blamed(loss: Loss, moves: [Move], opening: Ledger) -> Bool {
  loss.cause is none or any i, move in moves {
    loss.cause == move and is_ruled_out_by(loss, move, opening, moves[..i])
  }
}

spec fn is_ruled_out_by(loss: Loss, move: Move, opening: Ledger, earlier: [Move]) -> Bool {
  (team, so_far) = (loss.bid.team, earlier + [move])
  is_valid_after(loss.bid, opening, earlier) and match loss.obstacle {
    :over_allowance(left) => left == opening.left(team) - paid_by(team, so_far)
    :roster_full =>
      opening.roster_size(team) + spots_filled_by(team, so_far) >= opening.roster_limit
    :athlete_taken | :drop_gone => true
    :on_hold => false
  }
}

// A rival can only take the athlete. Any other reason comes from one of the team's own wins.
spec fn explains(winner: Bid, loss: Loss) -> Bool {
  match loss.obstacle {
    :athlete_taken => winner.athlete == loss.bid.athlete
    :over_allowance(left) => winner.team == loss.bid.team and left < loss.bid.amount
    :drop_gone =>
      winner.team == loss.bid.team and winner.drop == loss.bid.drop and winner.drop is not none
    :roster_full => winner.team == loss.bid.team and loss.bid.drop is none
    :on_hold => false
  }
}

spec fn paid_by(team: Str, moves: [Move]) -> Int {
  moves.sum(move => if move.bid.team == team { move.bid.amount } else { 0 })
}

spec fn is_dropped_by(team: Str, athlete: Int, moves: [Move]) -> Bool {
  any move in moves { move.bid.team == team and move.bid.drop == athlete }
}

spec fn spots_filled_by(team: Str, moves: [Move]) -> Int {
  moves.count(move => move.bid.team == team and move.bid.drop is none)
}

// ## Lemmas

// What `settle`'s loop has to know before each move.
spec fn is_ready_for_next(waiting: [Bid], ledger: Ledger, opening: Ledger, moves: [Move]) -> Bool {
  // For `are_books_kept`, the ledger can record any bid that's waiting.
  are_valid = every bid in waiting {
    ledger.obstacle(bid) is none and opening.obstacle(bid) is none
  }

  // For `are_moves_in_order`, none is higher than one that has won.
  are_no_higher = every move in moves {
    every bid in waiting { move.bid.amount >= bid.amount }
  }

  // For `still_valid` and `are_losses_explained`, the moves say whose roster is full.
  have_sizes = every team: Text {
    ledger.roster_size(team) == opening.roster_size(team) + spots_filled_by(team, moves)
  }

  are_valid and are_no_higher and have_sizes
}

// A team that has just won a tie is behind every other, so it would lose the next.
pub proof fn winning_a_tie_costs_the_next(opening: [Text], moves: [Move], tie: Move, rival: Text) {
  require tie.won_tie and rival != tie.bid.team and priority_after(opening, moves).has(rival)
  claim is_ahead(rival, tie.bid.team, priority_after(opening, moves + [tie]))
}

// This is why a bid that has failed needn't be checked again.
proof fn never_valid_again(bids: [Bid], opening: Ledger, moves: [Move], next: Move) {
  claim still_valid(still_valid(bids, opening, moves), opening, moves + [next])
    == still_valid(bids, opening, moves + [next])
}

proof fn blame_lasts(loss: Loss, opening: Ledger, moves: [Move], next: Move) {
  require is_rightly_blamed(loss, moves, opening)
  claim is_rightly_blamed(loss, moves + [next], opening)
}

proof fn invalid_bid_is_not_missed(bids: [Bid], position: Int, opening: Ledger, moves: [Move]) {
  require 0 <= position < bids.size and not is_valid_after(bids[position], opening, moves)
  claim still_valid(bids[..position] + bids[position + 1..], opening, moves)
    == still_valid(bids, opening, moves)

  prove bids == bids[..position] + [bids[position]] + bids[position + 1..]
}

// A move only rules a bid out by taking its athlete, its dollars, its drop or its open spot.
proof fn one_more_move(bid: Bid, opening: Ledger, moves: [Move], next: Move) {
  require is_valid_after(bid, opening, moves)
  claim is_valid_after(bid, opening, moves + [next])
    == (next.bid.athlete != bid.athlete
      and (next.bid.team != bid.team
        or (paid_by(bid.team, moves) + next.bid.amount + bid.amount <= opening.left(bid.team)
          and if bid.drop is none {
            next.bid.drop is not none
              or opening.roster_size(bid.team) + spots_filled_by(bid.team, moves) + 1
                < opening.roster_limit
          } else {
            next.bid.drop != bid.drop
          })))
}
