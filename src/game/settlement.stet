// Settling a week: award the highest valid bid, check the rest again, and continue.
import ./ledger { Bid, Ledger, Move, Obstacle }

// A bid that failed. `cause` is the move that made it invalid, or none if it never was valid.
pub data Loss { bid: Bid, obstacle: Obstacle, cause: Move? }

// The moves are in the order that they were awarded.
pub data Outcome { moves: List<Move>, losses: List<Loss> }

// If one team has equal bids, the one that's earlier in `bids` goes first.
pub fn settle(edit ledger: Ledger, bids: [Bid]) -> Outcome {
  var moves = List<Move>(), losses = losses_among(bids, ledger, none)
  var waiting = valid_among(bids, ledger)
  while best_bid(waiting, ledger) is some(position) {
    bid = waiting.remove(position)
    move = Move { bid, won_tie: waiting.any(other => are_tied(bid, other)) }
    ledger.record(move)
    moves.push(move)
    losses.extend(losses_among(waiting, ledger, move))
    waiting = valid_among(waiting, ledger)
  }

  Outcome { moves, losses }
}

// Returns the position of the bid to award next.
fn best_bid(bids: [Bid], ledger: Ledger) -> Int? {
  if bids.is_empty() { return none }
  var best = 0
  for position in 1..bids.size {
    if beats(bids[position], bids[best], ledger) { best = position }
  }

  best
}

fn beats(bid: Bid, other: Bid, ledger: Ledger) -> Bool {
  if bid.amount != other.amount { return bid.amount > other.amount }
  ledger.rank(bid.team) < ledger.rank(other.team)
}

fn are_tied(bid: Bid, other: Bid) -> Bool {
  other.team != bid.team and other.athlete == bid.athlete and other.amount == bid.amount
}

fn valid_among(bids: [Bid], ledger: Ledger) -> List<Bid> {
  bids.filter(bid => ledger.obstacle(bid) is none)
}

fn losses_among(bids: [Bid], ledger: Ledger, cause: Move?) -> List<Loss> {
  var losses = List<Loss>()
  for bid in bids {
    if ledger.obstacle(bid) is some(obstacle) { losses.push(Loss { bid, obstacle, cause }) }
  }

  losses
}
