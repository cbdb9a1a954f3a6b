// The draft that opens a season.
import ../../share/position { Position }
import ./athletes { Athlete }
import ./ledger { Bid, Ledger, Move }

// Deals each team a lineup for nothing. The team with the worst priority picks first, and the order
// turns around after each round. Every other athlete is passed over, beginning with the best, so
// that there's something worth bidding for in the first week.
pub fn deal(edit ledger: Ledger, pool: [Athlete]) {
  claim ledger.allowance == old ledger.allowance and ledger.roster_limit == old ledger.roster_limit
  claim every team: Text { ledger.spent(team) == (old ledger).spent(team) }

  var order = ledger.priority.reversed()
  for position in Position.all {
    ranked = best_first(pool, position)
    var next = 1
    for _ in 0..position.starters {
      for team in order {
        pick = Bid { team, athlete: ranked[next], amount: 0 }
        if ledger.obstacle(pick) is not none { panic("every roster has room for a lineup") }
        ledger.record(Move { bid: pick })
        next += 2
      }

      order.reverse()
    }
  }
}

fn best_first(pool: [Athlete], position: Position) -> List<Int> {
  ids = List.filled_by(pool.size, id => id).filter(id => pool[id].position == position)
  ids.sorted_by(id => -pool[id].projection)
}
