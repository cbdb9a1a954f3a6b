// Creating a league, and what its managers see of it.
import codec
import fields
import server/backend { After, Tx, User }
import ./access { Manager }
import ./account
import ./invitations
import ./league { League, Settings, Team }
import ./names { Name }
import ./state { State }
import ./teams

pub type Stage = preseason | week(Int) | over

fn stage_for(manager: Manager) -> Stage {
  season = manager.season else return :preseason
  if season.is_over() { :over } else { :week(season.week) }
}

pub data LeagueCard {
  key id: Text,
  name: Text,
  team_name: Text,
  team_count: Int,
  stage: Stage,
  is_commissioner: Bool,
}

export query mine(user: User, db: State) -> List<LeagueCard> {
  cards = access.everywhere(db, user).map(manager => LeagueCard {
    id: manager.league_id,
    name: manager.league.settings.name,
    team_name: manager.team.name,
    team_count: db.teams.count_under(manager.league_id),
    stage: stage_for(manager),
    is_commissioner: manager.is_commissioner(),
  })

  cards.sorted_by(card => card.name.lower_ascii())
}

pub data ListedTeam {
  key id: Text,
  name: Name,
  manager: Text,
  is_mine: Bool,
  is_commissioner: Bool,
  is_computer: Bool,
  may_remove: Bool,
}

pub ListedTeam is fields.Fields

pub data Overview {
  id: Text,
  settings: Settings,
  stage: Stage,
  teams: List<ListedTeam>,
  team_name: Name,
  is_commissioner: Bool,
  invite_code: Text?,
}

export query overview(user: User, db: State, league_id: Text) -> Overview {
  overview_for(db, access.manager(db, user, league_id))
}

pub fn overview_for(db: State, manager: Manager) -> Overview {
  Overview {
    id: manager.league_id,
    settings: manager.league.settings,
    stage: stage_for(manager),
    teams: teams_for(db, manager),
    team_name: manager.team.name,
    is_commissioner: manager.is_commissioner(),
    invite_code: manager.invite_code(),
  }
}

pub fn teams_for(db: State, manager: Manager) -> List<ListedTeam> {
  var listed = List<ListedTeam>()
  for row in db.teams.all().under(manager.league_id) {
    (id, team) = (row.key().1, row.value())
    listed.push(ListedTeam {
      id,
      name: team.name,
      manager: if team.is_computer { "Computer" } else { account.name_of(db, id) },
      is_mine: id == manager.id,
      is_commissioner: id == manager.league.commissioner_id,
      is_computer: team.is_computer,
      may_remove: manager.removal_refusal(id) is none,
    })
  }

  listed.sorted_by(team => team.name.lower_ascii())
}

// Returns the new league's id.
export mutation create(_user: User, name: Name, team_name: Name) -> After<NewLeague, Text> {
  After(NewLeague {
    id: codec.hex(Random.bytes(8)),
    invite_code: invitations.new_code(),
    name,
    team_name,
  })
}

pub type NewLeague { id: Text, invite_code: Text, name: Name, team_name: Name }

pub NewLeague is backend.Change {
  fn save(self, user: User, edit db: State, edit _tx: Tx) -> Text {
    if db.seasons.has(@id) { panic("a random id is never one that's in use") }
    names.check_new(@name, field: "name")
    settings = Settings { name: @name }
    db.leagues.insert(@id, League { commissioner_id: user.id, invite_code: @invite_code, settings })
    teams.add(edit db, @id, user.id, Team { name: @team_name })
    @id
  }
}
