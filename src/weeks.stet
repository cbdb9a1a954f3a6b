// Closing a week. This is the only code that opens every manager's bids, and it returns nothing.
import random
import server/backend { After, Tx, User }
import ./access
import ./deadlines
import ./game/computer
import ./game/ledger { Bid }
import ./game/scoring
import ./game/settlement
import ./league { ClosedWeek, Season }
import ./state { State }

// `week` is the one on the commissioner's screen, so a second press can't close the next one too.
export mutation close(_user: User, league_id: Text, week: Int) -> After<Closing, ()> {
  After(Closing { league_id, week, seed: Random.below(Int.max_value()) })
}

pub type Closing { league_id: Text, week: Int, seed: Int }

pub Closing is backend.Change {
  fn save(self, user: User, edit db: State, edit tx: Tx) {
    season = access.commissioner(db, user, @league_id).open_week(@week)
    bids = db.unseal_bids(@league_id, @week, season.ledger.priority)
    @finish(edit db, season, bids, tx.now)
  }
}

// The claims are settled before the games, so a new signing scores in the same week.
fn Closing.finish(self, edit db: State, take season: Season, take bids: List<Bid>, now: Moment) {
  var rng = random.new(@seed)
  for team in season.ledger.priority {
    if db.teams.get((@league_id, team))?.is_computer == true {
      bids.extend(computer.bids(team, season.ledger, season.athletes, edit rng))
    }
  }

  outcome = settlement.settle(edit season.ledger, bids)
  scoring.play_games(edit season.athletes, edit rng)

  var closed = ClosedWeek { closed_at: now, moves: outcome.moves }
  for team in season.ledger.priority {
    closed.points[team] =
      scoring.lineup_points(season.ledger.roster(team).map(id => season.athletes[id]))
  }

  db.seal_losses(@league_id, @week, season.ledger.priority, outcome.losses)
  db.weeks.insert((@league_id, @week), closed)
  season.week += 1
  season.deadline = season.deadline.map(at => deadlines.following(at, now))
  db.seasons.put(@league_id, season)
}
