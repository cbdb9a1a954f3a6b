// What the server saves, and the rules that it follows. Rows are held in memory, and each change is
// synced to a log on disk before the reply is sent.
part rules
part sealed

import server/members
import server/private_rows { Private }
import server/saved_state
import server/store
import ../share/limits { max_leagues }
import ./access { Manager }
import ./game/ledger { Bid, Ledger, Move, Trade }
import ./game/settlement { Loss }
import ./league { ClosedWeek, League, Season, Settings, Team, TradeOffer }
import ./names { UserName }
import ./roles { Role }

pub data LeagueIndexes { invite_code: store.Index<Text> }

pub LeagueIndexes is store.Indexes<Text, League> {
  fn add_keys(edit self, _id: Text, row: League) { @invite_code.add_unique(row.invite_code) }
}

pub data TeamIndexes { manager: store.Index<Text> }

pub TeamIndexes is store.Indexes<(Text, Text), Team> {
  fn add_keys(edit self, key: (Text, Text), _team: Team) { @manager.add(key.1) }
}

pub type State {
  // By user id. Show these to others, and not email addresses.
  pub names: store.Table<Text, UserName> = store.Table(),
  pub leagues: store.Table<Text, League, store.InMemory, LeagueIndexes> = store.Table(),

  // By league and team. A team's id is its manager's user id, unless the computer manages it.
  pub teams: store.Table<(Text, Text), Team, store.InMemory, TeamIndexes> = store.Table(),
  pub seasons: store.Table<Text, Season> = store.Table(),  // By league, once it has started.
  pub weeks: store.Table<(Text, Int), ClosedWeek> = store.Table(),  // By league and week.
  pub trades: store.Table<(Text, Int), List<Trade>> = store.Table(),  // By league and week.

  // Each manager's sealed bids, and why any of them failed, by league, week and team. Other
  // modules reach these only through sealed.stet.
  bids: store.Table<(Text, Int, Text), Private<List<Bid>>> = store.Table(),
  losses: store.Table<(Text, Int, Text), Private<List<Loss>>> = store.Table(),

  // Each team's latest offer to each other, by league, sender and receiver. It's sealed too.
  offers: store.Table<(Text, Text, Text), TradeOffer> = store.Table(),
}

pub State is store.Tables

// In the order that they were made.
pub fn State.trades_in(self, league_id: Str, week: Int) -> List<Trade> {
  @trades.get((league_id, week)) else []
}

pub const database = saved_state.Database<State>.new()

// Users sign in with an email address that they've shown is theirs. Their session is in a cookie.
pub const store_options: saved_state.Options = saved_state.Options {
  members: members.Options {
    token_transport: :cookie,
    names: :confirmed_emails,
    // So that an admin who leaves can be removed by another. Any admin can then demote or disable
    // the rest.
    top_role: Role.admin.rank(),
  },
}

pub State is saved_state.Stored {
  keeps_members = true
  keeps_jobs = true
  staff_role = Role.staff.rank()  // The lowest rank for an export that takes `Staff`.

  // This runs after every change, whichever mutation, job or sign-up made it. If a rule is broken,
  // nothing is saved.
  fn rules(before: State, after: State, edit tx: saved_state.Tx) {
    user_id = copy tx.user_id

    only_own_name = after.names.all_changes(before.names, (id, _, _) => id == user_id)
    tx.guard_rule(
      "only staff can set someone else's name",
      only_own_name or tx.role >= Role.staff.rank(),
    )

    kept_leagues = tx.keeps_rule(
      "only its commissioner can change a league, unless a manager takes over an overdue week",
      leagues_changed_by_commissioner(before, after, user_id, tx.now),
    )
    proved require kept_leagues

    kept_wait = tx.keeps_rule(
      "a commissioner who keeps the job can't restart the wait for a takeover",
      waits_keep_their_start(before, after),
    )
    proved require kept_wait

    kept_teams = tx.keeps_rule(
      "a team is its manager's, but the commissioner adds computers and removes teams",
      teams_changed_by_manager(before, after, user_id),
    )
    proved require kept_teams

    kept_field =
      tx.keeps_rule("no team joins or leaves during a season", teams_fixed_in_season(before, after))
    proved require kept_field

    // Between them, these two limit how much one account can have the server keep.
    kept_commissioners =
      tx.keeps_rule("a commissioner has a team in their league", commissioners_play(before, after))
    proved require kept_commissioners

    kept_share = tx.keeps_rule("nobody joins too many leagues", leagues_within_limit(before, after))
    proved require kept_share

    kept_seasons = tx.keeps_rule(
      "only the commissioner can change a season, apart from what a trade moves",
      seasons_changed_by_commissioner(before, after, user_id),
    )
    proved require kept_seasons

    kept_limits = tx.keeps_rule(
      "a season starts with its league's allowance, roster limit and length, and keeps them",
      seasons_keep_their_settings(before, after) and settings_fixed_in_season(before, after),
    )
    proved require kept_limits

    kept_bids = tx.keeps_rule(
      "only its manager can change a team's claims",
      bids_changed_by_manager(before, after, user_id),
    )
    proved require kept_bids

    kept_time = tx.keeps_rule(
      "claims only change while their week is open",
      bids_changed_in_time(before, after, tx.now),
    )
    proved require kept_time

    kept_offers = tx.keeps_rule(
      "only its sender makes or withdraws an offer, and only its receiver answers it",
      offers_changed_by_their_managers(before, after, user_id),
    )
    proved require kept_offers

    kept_offer_time = tx.keeps_rule(
      "offers only change while their week is open",
      offers_changed_in_time(before, after, tx.now),
    )
    proved require kept_offer_time

    kept_agreement = tx.keeps_rule(
      "a trade is logged just when an open offer is accepted, and on that offer's terms",
      trades_are_agreed(before, after, user_id) and accepted_offers_are_logged(before, after),
    )
    proved require kept_agreement

    kept_whole = tx.keeps_rule(
      "a trade happens whole, and nothing else changes a ledger until its week closes",
      trades_happen_whole(before, after) and ledgers_only_change_by_trades(before, after),
    )
    proved require kept_whole

    kept_open = tx.keeps_rule(
      "no week closes before its deadline",
      weeks_closed_after_deadline(before, after, tx.now),
    )
    proved require kept_open

    kept_locks = tx.keeps_rule(
      "a week that has locked or closed never reopens",
      weeks_never_reopen(before, after, tx.now),
    )
    proved require kept_locks

    kept_notice = tx.keeps_rule(
      "a deadline isn't removed, or brought forward to less than 24 hours away",
      deadlines_give_notice(before, after, tx.now),
    )
    proved require kept_notice

    kept_results =
      tx.keeps_rule("a week's results are never rewritten", results_are_kept(before, after))
    proved require kept_results

    tx.guard_rule(
      "every team has one place in the priority",
      every_team_has_one_place(before, after),
    )
    tx.guard_rule(
      "rosters, allowances and priority change only as the log says",
      ledgers_follow_the_log(before, after),
    )
  }
}
