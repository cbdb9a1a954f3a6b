// Creating a league, and what its managers see of it.
import codec
import server/backend { After, Tx, User }
import ./access
import ./account
import ./invitations
import ./league { League, Name, Settings, Team }
import ./state { State }

pub data LeagueCard {
  key id: Text,
  name: Text,
  team_name: Text,
  team_count: Int,
  is_commissioner: Bool,
}

export query mine(user: User, db: State) -> List<LeagueCard> {
  cards = access.everywhere(db, user).map(manager => LeagueCard {
    id: manager.league_id,
    name: manager.league.settings.name,
    team_name: manager.team.name,
    team_count: db.teams.count_under(manager.league_id),
    is_commissioner: manager.is_commissioner(),
  })

  cards.sorted_by(card => card.name.lower_ascii())
}

pub data ListedTeam {
  key id: Text,
  name: Name,
  manager: Text,
  is_mine: Bool,
  is_commissioner: Bool,
}

pub data Overview {
  id: Text,
  settings: Settings,
  teams: List<ListedTeam>,
  team_name: Name,
  is_commissioner: Bool,
  invite_code: Text?,
}

export query overview(user: User, db: State, league_id: Text) -> Overview {
  manager = access.manager(db, user, league_id)
  teams = db.teams.all().under(league_id).to_list().map((((_, id), team)) => ListedTeam {
    id,
    name: team.name,
    manager: account.name_of(db, id),
    is_mine: id == manager.id,
    is_commissioner: id == manager.league.commissioner_id,
  })

  Overview {
    id: league_id,
    settings: manager.league.settings,
    teams: teams.sorted_by(team => team.name.lower_ascii()),
    team_name: manager.team.name,
    is_commissioner: manager.is_commissioner(),
    invite_code: manager.invite_code(),
  }
}

// Returns the new league's id.
export mutation create(_user: User, name: Name, team_name: Name) -> After<NewLeague, Text> {
  After(NewLeague {
    id: codec.hex(Random.bytes(8)),
    invite_code: invitations.new_code(),
    name,
    team_name,
  })
}

data NewLeague { id: Text, invite_code: Text, name: Name, team_name: Name }

NewLeague is backend.Change {
  fn save(self, user: User, edit db: State, edit _tx: Tx) -> Text {
    settings = Settings { name: @name }
    db.leagues.insert(@id, League { commissioner_id: user.id, invite_code: @invite_code, settings })
    db.teams.insert((@id, user.id), Team { name: @team_name })
    @id
  }
}
