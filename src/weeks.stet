// Closing a week. This is the only code that opens every manager's bids, and it returns nothing.
import server/backend { Tx, User }
import server/private_rows { Private }
import ./access
import ./game/ledger { Bid }
import ./game/settlement
import ./league { ClosedWeek, Season }
import ./state { State }

// `week` is the one on the commissioner's screen, so a second press can't close the next one too.
export mutation close(user: User, edit db: State, edit tx: Tx, league_id: Text, week: Int) {
  season = access.commissioner(db, user, league_id).open_week(week)
  var bids = List<Bid>()
  for team in season.ledger.priority {
    sealed = db.bids.get((league_id, week, team)) else continue
    bids.extend(
      sealed.read(private_rows.read_as(team)) else panic("they're saved under their owner's id")
    )
  }

  finish_week(edit db, league_id, season, bids, tx.now)
}

fn finish_week(edit db: State, league_id: Str, take season: Season, bids: [Bid], now: Moment) {
  outcome = settlement.settle(edit season.ledger, bids)
  db.weeks.insert((league_id, season.week), ClosedWeek { closed_at: now, moves: outcome.moves })
  for team in season.ledger.priority {
    losses = outcome.losses.filter(loss => loss.bid.team == team)
    db.losses.insert((league_id, season.week, team), Private(team, losses))
  }

  season.week += 1
  db.seasons.put(league_id, season)
}
