// Closing a week. This is the only code that opens every manager's bids, and it returns nothing.
import calls
import random
import server/backend { After, Tx, User }
import ./access
import ./deadlines
import ./game/computer
import ./game/ledger { Bid }
import ./game/scoring
import ./game/settlement
import ./league { ClosedWeek, Season }
import ./state { State }

// `week` and `deadline` are those on the commissioner's screen. So a second press can't close the
// next week too.
export mutation close(
  _user: User,
  league_id: Text,
  week: Int,
  deadline: Moment?,
) -> After<Closing, ()> {
  After(Closing { league_id, week, deadline, seed: Random.below(Int.max_value()) })
}

pub type Closing { league_id: Text, week: Int, deadline: Moment?, seed: Int }

pub Closing is backend.Change {
  fn save(self, user: User, edit db: State, edit tx: Tx) {
    // A week closes just when it's open, any deadline has passed, and the commissioner asks,
    // knowing that deadline.
    claim succeeds
      == (may_close(old db, user.id, @league_id, @week, @deadline)
        and if @deadline is some(at) { old tx.now >= at })

    // The next week opens now.
    claim if succeeds { db.weeks.row((@league_id, @week))?.closed_at == old tx.now }

    // It's settled once, from the saved ledger, with each manager's bids in the order that they
    // were saved.
    claim settlement.settle.calls.size <= 1
    claim before settlement.settle(opening, given) {
      (old db).seasons.row(@league_id) is some(was)
        and opening == was.ledger
        and are_all_bids(given, old db, @league_id, @week, was.ledger.priority)
    }

    // The log gets that settlement's moves, and each team gets its own losses.
    claim if succeeds {
      any settlement.settle(opening, _) returned outcome {
        db.weeks.row((@league_id, @week))?.moves == outcome.moves
          and every team in opening.priority {
            db.saved_losses(@league_id, @week, team)
              == outcome.losses.filter(loss => loss.bid.team == team)
          }
      }
    }

    season = access.commissioner(db, user, @league_id).open_week(@week)
    if season.deadline != @deadline {
      fail calls.invalid("The deadline has changed, so the week wasn't closed.")
    }

    if season.deadline is not none and not season.is_locked(tx.now) {
      fail calls.invalid("Week {@week} can't be closed before its deadline.")
    }

    bids = db.unseal_bids(@league_id, @week, season.ledger.priority)
    @finish(edit db, season, bids, tx.now)
  }
}

// The claims are settled before the games, so a new signing scores in the same week.
fn Closing.finish(self, edit db: State, take season: Season, take bids: List<Bid>, now: Moment) {
  var rng = random.new(@seed)
  for team in season.ledger.priority {
    if db.teams.get((@league_id, team))?.is_computer == true {
      bids.extend(computer.bids(team, season.ledger, season.athletes, edit rng))
    }
  }

  outcome = settlement.settle(edit season.ledger, bids)
  scoring.play_games(edit season.athletes, edit rng)

  var closed = ClosedWeek { closed_at: now, moves: outcome.moves }
  for team in season.ledger.priority {
    closed.points[team] =
      scoring.lineup_points(season.ledger.roster(team).map(id => season.athletes[id]))
  }

  db.seal_losses(@league_id, @week, season.ledger.priority, outcome.losses)
  db.weeks.insert((@league_id, @week), closed)
  season.week += 1
  season.ledger.end_holds()
  season.deadline = season.deadline.map(at => deadlines.following(at, now))
  db.seasons.put(@league_id, season)
}

// ## What the claims mean

spec fn may_close(db: State, user_id: Str, league_id: Str, week: Int, deadline: Moment?) -> Bool {
  season = db.seasons.row(league_id) else return false
  db.leagues.row(league_id)?.commissioner_id == user_id
    and db.teams.row((league_id, user_id)) is not none
    and week == season.week
    and week <= season.last_week
    and deadline == season.deadline
}

// Every saved bid is there, in order, and any others are a computer team's.
spec fn are_all_bids(given: [Bid], db: State, league_id: Str, week: Int, teams: [Text]) -> Bool {
  saved = teams.flat_map(team => db.saved_bids(league_id, week, team))
  saved.size <= given.size and given[..saved.size] == saved and every bid in given[saved.size..] {
    db.teams.row((league_id, bid.team))?.is_computer == true
  }
}
