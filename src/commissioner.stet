// What a commissioner can change about their league, and how the job changes hands.
import calls { Edit }
import server/backend { Tx, User }
import ./access { Manager }
import ./league { League, Settings }
import ./names
import ./state { State }
import ./teams

// Once the season has started, only the name can change.
export mutation change_settings(
  user: User,
  edit db: State,
  league_id: Text,
  change: Edit<Settings>,
) -> Settings {
  manager = access.commissioner(db, user, league_id)
  saved = manager.league.settings
  settings = change.over(saved)
  only_renamed = Settings { ..saved, name: settings.name }
  if settings != only_renamed { manager.check_preseason() }
  if settings.name != saved.name { names.check_new(settings.name, field: "name") }
  db.leagues.put(league_id, League { ..manager.league, settings })
  settings
}

export mutation hand_over(user: User, edit db: State, edit tx: Tx, league_id: Text, team_id: Text) {
  claim if succeeds and team_id != user.id {
    is_appointed(db, old db, league_id, team_id, old tx.now)
  }

  // A commissioner can't keep a week from becoming overdue by naming themselves.
  claim if team_id == user.id { identical(db, old db) }

  manager = access.commissioner(db, user, league_id)
  team =
    db.teams.get((league_id, team_id)) else fail calls.not_found("That team isn't in this league.")
  if team.is_computer { fail calls.invalid("The commissioner has to be a person.") }
  if team_id != manager.id { appoint(edit db, manager, team_id, tx.now) }
}

// `week` is the one on the manager's screen.
export mutation take_over(user: User, edit db: State, edit tx: Tx, league_id: Text, week: Int) {
  // Any of the league's other managers can take over, just while its open week is overdue.
  claim succeeds == may_take_over(old db, user.id, league_id, week, old tx.now)
  claim if succeeds { is_appointed(db, old db, league_id, user.id, old tx.now) }

  // The week, its deadline, the teams and everyone's claims stay as they were.
  claim db.differs_only_in_leagues(old db)

  appoint(edit db, access.successor(db, user, league_id, week, tx.now), user.id, tx.now)
}

fn appoint(edit db: State, manager: Manager, commissioner_id: Str, now: Moment) {
  db.leagues.put(manager.league_id, League {
    ..manager.league,
    commissioner_id,
    changed_hands_at: now,
  })
}

// Before its season, a league has no rows but its own and its teams'.
export mutation delete_league(user: User, edit db: State, league_id: Text) {
  access.commissioner(db, user, league_id).check_preseason()
  teams.remove_all(edit db.teams, league_id)
  db.leagues.remove(league_id)
}

// ## What the claims mean

// The league has this commissioner as of `now`, and is otherwise as it was.
spec fn is_appointed(db: State, earlier: State, league_id: Str, team_id: Str, now: Moment) -> Bool {
  (some(was), some(row)) =
    (earlier.leagues.row(league_id), db.leagues.row(league_id)) else return false
  row.commissioner_id == team_id
    and row.changed_hands_at == now
    and row.invite_code == was.invite_code
    and row.settings == was.settings
}

spec fn may_take_over(db: State, user_id: Str, league_id: Str, week: Int, now: Moment) -> Bool {
  (some(row), some(season)) =
    (db.leagues.row(league_id), db.seasons.row(league_id)) else return false
  opened = if week <= 1 {
    season.started_at
  } else {
    db.weeks.row((league_id, week - 1))?.closed_at
  }

  (since, wait) = if season.deadline is none { (opened, 336h) } else { (season.deadline, 72h) }
  db.teams.row((league_id, user_id)) is not none
    and row.commissioner_id != user_id
    and week == season.week
    and week <= season.last_week
    and since is some(began)
    and now - began >= wait
    and if row.changed_hands_at is some(changed) { now - changed >= wait }
}
