// Starting a season, and where each team stands in it.
import calls { Seen }
import fields
import random
import server/backend { After, Tx, User }
import ../share/limits { min_teams }
import ./access
import ./game/athletes
import ./game/draft
import ./game/ledger { Ledger }
import ./league { ClosedWeek, Season }
import ./leagues { ListedTeam, Overview }
import ./profiles { Profile }
import ./state { State }

// This fixes the teams and the settings, so it's refused if they aren't those that were on the
// commissioner's screen.
export mutation start(_user: User, seen: Seen<Overview>) -> After<Kickoff, ()> {
  After(Kickoff { seen, seed: Random.below(Int.max_value()) })
}

pub type Kickoff { seen: Seen<Overview>, seed: Int }

pub Kickoff is backend.Change {
  fn save(self, user: User, edit db: State, edit tx: Tx) {
    claim if succeeds { db.seasons.row(@seen.value.id)?.started_at == old tx.now }

    commissioner = access.commissioner(db, user, @seen.value.id)
    commissioner.check_preseason()
    current = leagues.overview_for(db, commissioner)
    @seen.check_unchanged(current)
    if current.teams.size < min_teams {
      fail calls.invalid("A season needs at least {min_teams} teams.")
    }

    season = Season { ..new_season(current, @seed), started_at: tx.now }
    db.seasons.insert(commissioner.league_id, season)
  }
}

fn new_season(overview: Overview, seed: Int) -> Season {
  settings = overview.settings
  var rng = random.new(seed), priority = overview.teams.map(team => team.id)
  rng.shuffle(edit priority)
  pool = athletes.invent(priority.size, edit rng)
  var ledger = Ledger(settings.allowance, settings.roster_limit, priority)
  draft.deal(edit ledger, pool)
  Season { week: 1, last_week: settings.weeks, ledger, athletes: pool }
}

// Teams that are level on points share a place.
pub data Standing {
  team: ListedTeam,
  place: Int,
  points: Int,
  latest_points: Int?,
  priority: Int,
  left: Int,
  roster: List<Profile>,
}

pub Standing is fields.Fields

export query standings(user: User, db: State, league_id: Text) -> List<Standing> {
  manager = access.manager(db, user, league_id)
  season = manager.season else return []
  (teams, weeks) = (leagues.teams_for(db, manager), db.weeks.all().under(league_id).values())
  listed = teams.map(team => Standing {
    team,
    place: 1 + teams.count(other => total_points(weeks, other.id) > total_points(weeks, team.id)),
    points: total_points(weeks, team.id),
    latest_points: weeks.last()?.points.get(team.id),
    priority: season.ledger.rank(team.id),
    left: season.ledger.left(team.id),
    roster: profiles.roster(season, team.id),
  })

  listed.sorted_by(standing => (standing.place, standing.priority))
}

fn total_points(weeks: [ClosedWeek], team_id: Str) -> Int {
  weeks.sum(week => week.points.get(team_id) else panic("every team plays every week"))
}
