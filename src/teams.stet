// The teams in a league.
import calls { Edit }
import server/backend { User }
import server/store
import ../share/limits { max_leagues, max_teams }
import ./access
import ./game/computer
import ./league { Team }
import ./names { Name }
import ./state { State, TeamIndexes }

// A loop is handed just this table, so that secrecy.stet's proofs needn't look inside it.
pub type Teams = store.Table<(Text, Text), Team, store.InMemory, TeamIndexes>

pub fn add(edit db: State, league_id: Str, team_id: Str, team: Team) {
  if not team.is_computer and db.teams.count_by(it => it.manager, team_id) >= max_leagues {
    fail calls.invalid(
      "You're already in {max_leagues} leagues, which is the most that one account can be."
    )
  }

  if db.teams.count_under(league_id) >= max_teams {
    fail calls.invalid("This league is full. It has room for {max_teams} teams.")
  }

  names.check_new_for_team(team.name, names_in(db.teams, league_id), field: "team_name")
  db.teams.insert((league_id, team_id), team)
}

export mutation add_computer(user: User, edit db: State, league_id: Text) {
  access.commissioner(db, user, league_id).check_preseason()
  name = computer_name(db.teams, league_id)
  add(edit db, league_id, "computer: {name}", Team { name, is_computer: true })
}

fn computer_name(teams: Teams, league_id: Str) -> Name {
  in_use = names_in(teams, league_id)
  unused = computer.team_names.first_where(name => not names.is_taken(name, in_use))
  Name(unused else "Computer")  // They're only all in use in a full league.
}

export mutation rename(user: User, edit db: State, league_id: Text, change: Edit<Name>) -> Name {
  manager = access.manager(db, user, league_id)
  name = change.over(manager.team.name)

  // A name that was saved under older rules can stay.
  if name != manager.team.name {
    names.check_new_for_team(name, names_in(db.teams, league_id, apart_from: manager.id))
  }

  db.teams.put((league_id, manager.id), Team { name })
  name
}

export mutation remove(user: User, edit db: State, league_id: Text, team_id: Text) {
  manager = access.manager(db, user, league_id)
  if manager.removal_refusal(team_id) is some(reason) { fail calls.forbidden(reason) }
  db.teams.remove((league_id, team_id))
}

pub fn remove_all(edit teams: Teams, league_id: Str) {
  // It adds nothing, and leaves other leagues alone.
  claim every key: (Text, Text) {
    identical(teams.row(key), (old teams).row(key))
      or (key.0 == league_id and teams.row(key) is none)
  }

  for key in teams.all().under(league_id).keys() { teams.remove((league_id, key.1)) }
}

fn names_in(teams: Teams, league_id: Str, apart_from: Str? = none) -> List<Text> {
  var found = List<Text>()
  for row in teams.all().under(league_id) {
    if row.key().1 != apart_from { found.push(row.value().name) }
  }

  found
}
