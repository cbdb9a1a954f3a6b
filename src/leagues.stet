// Creating a league, and listing a user's own.
import codec
import server/backend { After, Tx, User }
import ./access
import ./league { League, Name, Settings, Team }
import ./state { State }

pub data LeagueCard {
  key id: Text,
  name: Text,
  team_name: Text,
  team_count: Int,
  is_commissioner: Bool,
}

export query mine(user: User, db: State) -> List<LeagueCard> {
  cards = access.everywhere(db, user).map(manager => LeagueCard {
    id: manager.league_id,
    name: manager.league.settings.name,
    team_name: manager.team.name,
    team_count: db.teams.count_under(manager.league_id),
    is_commissioner: manager.is_commissioner(),
  })

  cards.sorted_by(card => card.name.lower_ascii())
}

// Returns the new league's id.
export mutation create(_user: User, name: Name, team_name: Name) -> After<NewLeague, Text> {
  After(NewLeague { id: codec.hex(Random.bytes(8)), name, team_name })
}

data NewLeague { id: Text, name: Name, team_name: Name }

NewLeague is backend.Change {
  fn save(self, user: User, edit db: State, edit _tx: Tx) -> Text {
    db.leagues.insert(@id, League { commissioner_id: user.id, settings: Settings { name: @name } })
    db.teams.insert((@id, user.id), Team { name: @team_name })
    @id
  }
}
