// What came of the closed weeks. Everyone in the league sees its moves, and each manager sees their
// own failed claims.
import calls
import fields
import server/backend { User }
import ../share/verdict { Verdict }
import ./access
import ./directory { Directory }
import ./game/ledger { Bid, Move }
import ./game/settlement { Loss }
import ./league { Season }
import ./profiles { Profile, profile }
import ./reasons
import ./state { State }

pub data LoggedMove {
  week: Int,
  team: Text,
  athlete: Profile,
  amount: Int,
  dropped: Text?,
  won_tie: Bool,
}

pub LoggedMove is fields.Fields

pub data SettledClaim { athlete: Profile, amount: Int, verdict: Verdict, reason: Text }

// `claims` are the user's own.
pub data Report {
  week: Int,
  latest_week: Int,
  closed_at: Moment,
  moves: List<LoggedMove>,
  claims: List<SettledClaim>,
}

// With no `week`, reports on the latest. Returns none until one has closed.
export query report(user: User, db: State, league_id: Text, week: Int?) -> Report? {
  manager = access.manager(db, user, league_id)
  season = try manager.season
  if season.week == 1 { return none }
  latest_week = season.week - 1
  asked = week else latest_week
  closed = db.weeks.get((league_id, asked)) else fail calls.not_found("That week has no results.")
  directory = Directory(db, league_id, season)
  Report {
    week: asked,
    latest_week,
    closed_at: closed.closed_at,
    moves: closed.moves.map(move => logged(move, asked, season, directory)),
    claims: settled_claims(
      closed.moves.filter(move => move.bid.team == manager.id),
      db.own_losses(manager, asked),
      db.own_bids(manager, asked),
      season,
      directory,
    ),
  }
}

// Every move of the season, with the latest week first.
export query log(user: User, db: State, league_id: Text) -> List<LoggedMove> {
  manager = access.manager(db, user, league_id)
  season = manager.season else return []
  directory = Directory(db, league_id, season)
  closed_weeks = db.weeks.all().under(league_id).reversed().to_list()
  closed_weeks.flat_map(
    ((key, closed)) => closed.moves.map(move => logged(move, key.1, season, directory))
  )
}

fn logged(move: Move, week: Int, season: Season, directory: Directory) -> LoggedMove {
  LoggedMove {
    week,
    team: directory.team(move.bid.team),
    athlete: profile(season, move.bid.athlete),
    amount: move.bid.amount,
    dropped: move.bid.drop.map(id => directory.athlete(id)),
    won_tie: move.won_tie,
  }
}

// `placed` is in the order that the manager chose.
fn settled_claims(
  wins: [Move],
  losses: [Loss],
  placed: [Bid],
  season: Season,
  directory: Directory,
) -> List<SettledClaim> {
  won = wins.map(move => settled(move.bid, season, :won, reasons.for_win(move, directory)))
  lost = losses.map(loss => {
    (verdict, reason) = reasons.for_loss(loss, directory)
    settled(loss.bid, season, verdict, reason)
  })

  (won + lost).sorted_by(
    it => placed.find_where(bid => bid.athlete == it.athlete.id) else placed.size
  )
}

fn settled(bid: Bid, season: Season, verdict: Verdict, reason: Str) -> SettledClaim {
  SettledClaim { athlete: profile(season, bid.athlete), amount: bid.amount, verdict, reason }
}
