// What the server saves, and the rules that it follows. Rows are held in memory, and each change is
// synced to a log on disk before the reply is sent.
part rules
part sealed

import server/members
import server/private_rows { Private }
import server/saved_state
import server/store
import ../share/limits { max_leagues }
import ./access { Manager }
import ./game/ledger { Bid, Ledger, Move, Trade }
import ./game/settlement { Loss }
import ./league { ClosedWeek, League, Season, Settings, Team, TradeOffer }
import ./names { UserName }
import ./roles { Role }

pub data LeagueIndexes { invite_code: store.Index<Text> }

pub LeagueIndexes is store.Indexes<Text, League> {
  fn add_keys(edit self, _id: Text, row: League) { @invite_code.add_unique(row.invite_code) }
}

pub data TeamIndexes { manager: store.Index<Text> }

pub TeamIndexes is store.Indexes<(Text, Text), Team> {
  fn add_keys(edit self, key: (Text, Text), _team: Team) { @manager.add(key.1) }
}

pub type State {
  // By user id. Show these to others, and not email addresses.
  pub names: store.Table<Text, UserName> = store.Table(),
  pub leagues: store.Table<Text, League, store.InMemory, LeagueIndexes> = store.Table(),

  // By league and team. A team's id is its manager's user id, unless the computer manages it.
  pub teams: store.Table<(Text, Text), Team, store.InMemory, TeamIndexes> = store.Table(),
  pub seasons: store.Table<Text, Season> = store.Table(),  // By league, once it has started.
  pub weeks: store.Table<(Text, Int), ClosedWeek> = store.Table(),  // By league and week.
  pub trades: store.Table<(Text, Int), List<Trade>> = store.Table(),  // By league and week.

  // Each manager's sealed bids, and why any of them failed, by league, week and team. Other
  // modules reach these only through sealed.stet.
  bids: store.Table<(Text, Int, Text), Private<List<Bid>>> = store.Table(),
  losses: store.Table<(Text, Int, Text), Private<List<Loss>>> = store.Table(),

  // Each team's latest offer to each other, by league, sender and receiver. It's sealed too.
  offers: store.Table<(Text, Text, Text), TradeOffer> = store.Table(),
}

pub State is store.Tables

// In the order that they were made.
pub fn State.trades_in(self, league_id: Str, week: Int) -> List<Trade> {
  @trades.get((league_id, week)) else []
}

pub const database = saved_state.Database<State>.new()

// Users sign in with an email address that they've shown is theirs. Their session is in a cookie.
pub const store_options: saved_state.Options = saved_state.Options {
  members: members.Options {
    token_transport: :cookie,
    names: :confirmed_emails,
    // So that an admin who leaves can be removed by another. Any admin can then demote or disable
    // the rest.
    top_role: Role.admin.rank(),
  },
}

pub State is saved_state.Stored {
  keeps_members = true
  keeps_jobs = true
  staff_role = Role.staff.rank()  // The lowest rank for an export that takes `Staff`.

  // This runs after every change, whichever mutation, job or sign-up made it. If a rule is broken,
  // nothing is saved.
  fn rules(before: State, after: State, edit tx: saved_state.Tx) {
    only_own_name = after.names.all_changes(before.names, (id, _, _) => id == tx.user_id)
    tx.guard_rule(
      "only staff can set someone else's name",
      only_own_name or tx.role >= Role.staff.rank(),
    )

    // These are in rules.stet. It's also proved that no call breaks them, or the one that follows.
    keep_league_rules(before, after, edit tx)
    keep_team_rules(before, after, edit tx)
    keep_season_rules(before, after, edit tx)
    keep_claim_rules(before, after, edit tx)
    keep_offer_rules(before, after, edit tx)
    keep_trade_rules(before, after, edit tx)
    keep_deadline_rules(before, after, edit tx)

    kept_results =
      tx.keeps_rule("a week's results are never rewritten", results_are_kept(before, after))
    proved require kept_results

    // These two are only checked on saving. A proof starts from any rows at all, and each depends
    // on what earlier changes left: that the priority already lists every team, and that the open
    // week has no results yet.
    tx.guard_rule(
      "every team has one place in the priority",
      every_team_has_one_place(before, after),
    )
    tx.guard_rule(
      "rosters, allowances and priority change only as the log says",
      ledgers_follow_the_log(before, after),
    )
  }
}
