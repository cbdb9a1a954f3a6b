// What a commissioner can change about their league.
import calls { Edit }
import server/backend { User }
import ./access
import ./league { League, Settings }
import ./state { State }
import ./teams

// Once the season has started, only the name can change.
export mutation change_settings(
  user: User,
  edit db: State,
  league_id: Text,
  change: Edit<Settings>,
) -> Settings {
  manager = access.commissioner(db, user, league_id)
  saved = manager.league.settings
  settings = change.over(saved)
  only_renamed = Settings { ..saved, name: settings.name }
  if settings != only_renamed { manager.check_preseason() }
  db.leagues.put(league_id, League { ..manager.league, settings })
  settings
}

export mutation hand_over(user: User, edit db: State, league_id: Text, team_id: Text) {
  manager = access.commissioner(db, user, league_id)
  team =
    db.teams.get((league_id, team_id)) else fail calls.not_found("That team isn't in this league.")
  if team.is_computer { fail calls.invalid("The commissioner has to be a person.") }
  db.leagues.put(league_id, League { ..manager.league, commissioner_id: team_id })
}

// Before its season, a league has no rows but its own and its teams'.
export mutation delete_league(user: User, edit db: State, league_id: Text) {
  access.commissioner(db, user, league_id).check_preseason()
  teams.remove_all(edit db.teams, league_id)
  db.leagues.remove(league_id)
}
