// Who may see and do what. Queries and mutations get their rows from these functions, and don't
// test the user themselves.
import calls
import server/backend { User }
import server/private_rows { Private }
import ./league { League, Season, Team }
import ./overdue
import ./state { State }

// A user's place in one league. Only this module can make one, so an export can't skip the test.
pub check Manager {
  pub readonly id: Text,
  pub readonly team: Team,
  pub readonly league_id: Text,
  pub readonly league: League,
  pub readonly season: Season?,
}

pub fn find_manager(db: State, user: User, league_id: Str) -> Manager? {
  team = try db.teams.get((league_id, user.id))
  Manager {
    id: user.id,
    team,
    league_id,
    league: try db.leagues.get(league_id),
    season: db.seasons.get(league_id),
  }
}

// A stranger can't tell a league that they aren't in from one that doesn't exist.
pub fn manager(db: State, user: User, league_id: Str) -> Manager {
  claim succeeds == (db.teams.has((league_id, user.id)) and db.leagues.has(league_id))

  find_manager(db, user, league_id) else fail calls.not_found("That isn't one of your leagues.")
}

pub fn commissioner(db: State, user: User, league_id: Str) -> Manager {
  found = manager(db, user, league_id)
  if not found.is_commissioner() { fail calls.forbidden("Only the commissioner can do that.") }
  found
}

// A manager who may take the commissioner's job, since `week` is open and overdue.
pub fn successor(db: State, user: User, league_id: Str, week: Int, now: Moment) -> Manager {
  found = manager(db, user, league_id)
  season = found.open_week(week)
  if found.is_commissioner() { fail calls.invalid("You're already the commissioner.") }
  if not overdue.is_overdue(db, found, season, now) {
    fail calls.forbidden("Week {week} isn't overdue, so you can't take over.")
  }

  found
}

// The user's place in each of their leagues.
pub fn everywhere(db: State, user: User) -> List<Manager> {
  keys = db.teams.all_with_key(it => it.manager, user.id).keys()
  keys.filter_map(key => find_manager(db, user, key.0))
}

pub fn Manager.is_commissioner(self) -> Bool { @league.commissioner_id == @id }

pub fn Manager.check_preseason(self) {
  if @season is not none {
    fail calls.invalid("It's too late for that. The season has already started.")
  }
}

// Returns the season, if `week` is the one that's open.
pub fn Manager.open_week(self, week: Int) -> Season {
  season = @season else fail calls.invalid("The season hasn't started yet.")
  if season.is_over() { fail calls.invalid("The season is over.") }
  if week < season.week { fail calls.invalid("Week {week} has already closed.") }
  if week > season.week { fail calls.invalid("Week {week} hasn't opened yet.") }
  season
}

// Returns none if the row is someone else's. The commissioner is no exception.
pub fn own<T>(viewer: Manager, stored: Private<T>) -> read T? {
  from stored
  claim if result is not none { stored.owner == viewer.id }

  stored.read(private_rows.read_as(viewer.id))
}

// Returns why this manager may not remove the team, or none if they may.
pub fn Manager.removal_refusal(self, team_id: Str) -> Text? {
  if @season is not none { return "A team can't leave once the season has started." }
  if team_id != @id and not @is_commissioner() { return "Only the commissioner can do that." }
  if team_id == @league.commissioner_id { return "Hand the league over to someone else first." }
  none
}

// The commissioner decides who is invited, so nobody else is shown the code.
pub fn Manager.invite_code(self) -> Text? {
  if @is_commissioner() { @league.invite_code } else { none }
}

// Returns the league that an invitation is for, and its id.
pub fn inviting_league(db: State, user: User, code: Str) -> (Text, League) {
  found = db.leagues.find(it => it.invite_code, code)
    else fail calls.not_found("That invitation doesn't work. Ask the commissioner for a new link.")
  if db.seasons.has(found.0) and find_manager(db, user, found.0) is none {
    fail calls.forbidden("That league's season has already started, so nobody else can join.")
  }

  found
}
