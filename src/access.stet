// Who may see and do what. Queries and mutations get their rows from these functions, and don't
// test the user themselves.
import server/backend { User }
import ./league { League, Team }
import ./state { State }

// A user's place in one league. Only this module can make one, so an export can't skip the test.
pub check Manager {
  pub readonly id: Text,
  pub readonly team: Team,
  pub readonly league_id: Text,
  pub readonly league: League,
}

fn find_manager(db: State, user: User, league_id: Str) -> Manager? {
  team = try db.teams.get((league_id, user.id))
  Manager { id: user.id, team, league_id, league: try db.leagues.get(league_id) }
}

// The user's place in each of their leagues.
pub fn everywhere(db: State, user: User) -> List<Manager> {
  keys = db.teams.all_with_key(it => it.manager, user.id).keys()
  keys.filter_map(key => find_manager(db, user, key.0))
}

pub fn Manager.is_commissioner(self) -> Bool { @league.commissioner_id == @id }
