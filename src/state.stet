// What the server saves, and the rules that it follows. Rows are held in memory, and each change is
// synced to a log on disk before the reply is sent.
import server/members
import server/private_rows { Private }
import server/saved_state
import server/store
import ./game/ledger { Bid }
import ./league { League, Season, Team }
import ./roles { Role }

// A form shows the message that follows each `where`.
pub type UserName = Text
  where not it.is_blank() and it.char_count() <= 100, "Enter a name of up to 100 characters."

pub data LeagueIndexes { invite_code: store.Index<Text> }

pub LeagueIndexes is store.Indexes<Text, League> {
  fn add_keys(edit self, _id: Text, row: League) { @invite_code.add_unique(row.invite_code) }
}

pub data TeamIndexes { manager: store.Index<Text> }

pub TeamIndexes is store.Indexes<(Text, Text), Team> {
  fn add_keys(edit self, key: (Text, Text), _team: Team) { @manager.add(key.1) }
}

pub type State {
  // By user id. Show these to others, and not email addresses.
  pub names: store.Table<Text, UserName> = store.Table(),
  pub leagues: store.Table<Text, League, store.InMemory, LeagueIndexes> = store.Table(),

  // By league and team. A team's id is its manager's user id.
  pub teams: store.Table<(Text, Text), Team, store.InMemory, TeamIndexes> = store.Table(),
  pub seasons: store.Table<Text, Season> = store.Table(),  // By league, once it has started.

  // Each manager's sealed bids, by league, week and team.
  pub bids: store.Table<(Text, Int, Text), Private<List<Bid>>> = store.Table(),
}

pub State is store.Tables

pub const database = saved_state.Database<State>.new()

// Users sign in with an email address that they've shown is theirs. Their session is in a cookie.
pub const store_options: saved_state.Options = saved_state.Options {
  members: members.Options {
    token_transport: :cookie,
    names: :confirmed_emails,
    // So that an admin who leaves can be removed by another. Any admin can then demote or disable
    // the rest, so say that in your README.
    top_role: Role.admin.rank(),
  },
}

pub State is saved_state.Stored {
  keeps_members = true
  keeps_jobs = true
  staff_role = Role.staff.rank()  // The lowest rank for an export that takes `Staff`.

  // This runs after every change, whichever mutation, job or sign-up made it. If a rule is broken,
  // nothing is saved. To add a rule, copy one of these, and test it in state.tests.
  fn rules(before: State, after: State, edit tx: saved_state.Tx) {
    // A new table won't compile until it's listed here. Give it a rule, or write `name: _`.
    State { names, leagues, teams, seasons, bids } = after

    only_own_name = names.all_changes(before.names, (member_id, _, _) => member_id == tx.user_id)
    tx.guard_rule(
      "only staff can set someone else's name",
      only_own_name or tx.role >= Role.staff.rank(),
    )

    is_commissioner = leagues.all_changes(before.leagues, (_, old_league, new_league) => {
      (old_league else new_league)?.commissioner_id == tx.user_id
    })

    tx.guard_rule("only its commissioner can change a league", is_commissioner)

    is_own_team = teams.all_changes(before.teams, (key, _, _) => key.1 == tx.user_id)
    tx.guard_rule("only its manager can change a team", is_own_team)

    runs_season = seasons.all_changes(before.seasons, (id, _, _) => {
      before.leagues.get(id)?.commissioner_id == tx.user_id
    })

    tx.guard_rule("only the commissioner can start or advance a season", runs_season)

    are_own_bids = bids.all_changes(before.bids, (key, _, new_bids) => {
      key.2 == tx.user_id and new_bids?.owner == tx.user_id and before.teams.has((key.0, key.2))
    })

    tx.guard_rule("only its manager can change a team's claims", are_own_bids)

    are_in_time = bids.all_changes(before.bids, (key, _, _) => {
      before.seasons.get(key.0) is some(season) and season.week == key.1 and not season.is_over()
    })

    tx.guard_rule("claims only change while their week is open", are_in_time)
  }
}
