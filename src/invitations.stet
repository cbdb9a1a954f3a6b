// Joining a league by the link that its commissioner hands out.
import calls
import codec
import server/backend { After, Tx, User }
import ./access
import ./account
import ./league { League, Settings, Team }
import ./names { Name }
import ./state { State }
import ./teams

pub fn new_code() -> Text { codec.hex(Random.bytes(12)) }

// `joined_id` is the league's id, if the user is in it already.
pub data Invitation { settings: Settings, commissioner: Text, joined_id: Text? }

export query preview(user: User, db: State, code: Text) -> Invitation {
  (league_id, inviting) = access.inviting_league(db, user, code)
  Invitation {
    settings: inviting.settings,
    commissioner: account.name_of(db, inviting.commissioner_id),
    joined_id: access.find_manager(db, user, league_id)?.league_id,
  }
}

// Returns the league's id.
export mutation accept(user: User, edit db: State, code: Text, team_name: Name) -> Text {
  (league_id, _) = access.inviting_league(db, user, code)
  if access.find_manager(db, user, league_id) is not none {
    fail calls.invalid("You already have a team in this league.")
  }

  teams.add(edit db, league_id, user.id, Team { name: team_name })
  league_id
}

// Replaces the link, so that the old one stops working.
export mutation renew(_user: User, league_id: Text) -> After<Renewal, ()> {
  After(Renewal { league_id, code: new_code() })
}

pub type Renewal { league_id: Text, code: Text }

pub Renewal is backend.Change {
  fn save(self, user: User, edit db: State, edit _tx: Tx) {
    commissioner = access.commissioner(db, user, @league_id)
    db.leagues.put(@league_id, League { ..commissioner.league, invite_code: @code })
  }
}
