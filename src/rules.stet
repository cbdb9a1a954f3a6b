// The rules for every change, by subject. Each subject lists its rules, and then has the tests that
// they make of the State before and after. `keeps_rule` refuses to save a change that breaks one,
// and the `proved require` that Stet asks for under each has the prover show that no call does.
//
// The tests look like the code that they check, and are kept apart from it so that one slip can't
// change both. They're private, since some of them can tell who has bid or made an offer.
part of state

// ## Leagues

fn keep_league_rules(before: State, after: State, edit tx: saved_state.Tx) {
  kept_leagues = tx.keeps_rule(
    "only its commissioner can change a league, unless a manager takes over an overdue week",
    leagues_changed_by_commissioner(before, after, tx.user_id, tx.now),
  )
  proved require kept_leagues

  kept_wait = tx.keeps_rule(
    "a commissioner who keeps the job can't restart the wait for a takeover",
    waits_keep_their_start(before, after),
  )
  proved require kept_wait
}

fn leagues_changed_by_commissioner(before: State, after: State, user_id: Str, now: Moment) -> Bool {
  after.leagues.all_changes(before.leagues, (league_id, old_league, new_league) => {
    if (old_league else new_league)?.commissioner_id == user_id { return true }
    earlier = old_league else return false
    new_league == League { ..earlier, commissioner_id: user_id, changed_hands_at: now }
      and before.teams.has((league_id, user_id))
      and has_had_their_time(before, league_id, earlier.changed_hands_at, now)
  })
}

// The commissioner has been able to close the open week for 72 hours, or with no deadline for 336.
fn has_had_their_time(db: State, league_id: Str, appointed_at: Moment?, now: Moment) -> Bool {
  season = db.seasons.get(league_id) else return false
  if season.week > season.last_week { return false }
  allowed = if season.deadline is none { 336h } else { 72h }
  if appointed_at is some(at) and now - at < allowed { return false }
  if season.deadline is some(at) { return now - at >= allowed }
  if season.week <= 1 { return season.started_at is some(at) and now - at >= allowed }
  db.weeks.get((league_id, season.week - 1)) is some(last) and now - last.closed_at >= allowed
}

fn waits_keep_their_start(before: State, after: State) -> Bool {
  after.leagues.all_changes(before.leagues, (_, old_league, new_league) => {
    old_league?.commissioner_id != new_league?.commissioner_id
      or old_league?.changed_hands_at == new_league?.changed_hands_at
  })
    and after.seasons.all_changes(before.seasons, (_, old_season, new_season) => {
      old_season is none or old_season?.started_at == new_season?.started_at
    })
}

// ## Teams

fn keep_team_rules(before: State, after: State, edit tx: saved_state.Tx) {
  kept_teams = tx.keeps_rule(
    "a team is its manager's, but the commissioner adds computers and removes teams",
    teams_changed_by_manager(before, after, tx.user_id),
  )
  proved require kept_teams

  kept_field =
    tx.keeps_rule("no team joins or leaves during a season", teams_fixed_in_season(before, after))
  proved require kept_field

  // Between them, these two limit how much one account can have the server keep.
  kept_commissioners =
    tx.keeps_rule("a commissioner has a team in their league", commissioners_play(before, after))
  proved require kept_commissioners

  kept_share = tx.keeps_rule("nobody joins too many leagues", leagues_within_limit(before, after))
  proved require kept_share
}

fn teams_changed_by_manager(before: State, after: State, user_id: Str) -> Bool {
  after.teams.all_changes(before.teams, ((league_id, team_id), _, new_team) => {
    is_commissioner = before.leagues.get(league_id)?.commissioner_id == user_id
    team_id == user_id or (is_commissioner and (new_team is none or new_team?.is_computer == true))
  })
}

fn teams_fixed_in_season(before: State, after: State) -> Bool {
  after.teams.all_changes(before.teams, ((league_id, _), old_team, new_team) => {
    (old_team is none) == (new_team is none) or not before.seasons.has(league_id)
  })
}

fn commissioners_play(before: State, after: State) -> Bool {
  after.leagues.all_changes(before.leagues, (league_id, _, _) => has_commissioner(after, league_id))
    and after.teams.all_changes(before.teams, ((league_id, team_id), _, new_team) => {
      new_team is not none or after.leagues.get(league_id)?.commissioner_id != team_id
    })
}

fn has_commissioner(db: State, league_id: Str) -> Bool {
  row = db.leagues.get(league_id) else return true
  db.teams.has((league_id, row.commissioner_id))
}

// Computer teams have the same ids in every league, so they aren't counted.
fn leagues_within_limit(before: State, after: State) -> Bool {
  after.teams.all_changes(before.teams, ((_, team_id), old_team, new_team) => {
    has_joined = old_team is none and new_team?.is_computer == false
    not has_joined or after.teams.count_by(it => it.manager, team_id) <= max_leagues
  })
}

// ## Seasons

fn keep_season_rules(before: State, after: State, edit tx: saved_state.Tx) {
  kept_seasons = tx.keeps_rule(
    "only the commissioner can change a season, apart from what a trade moves",
    seasons_changed_by_commissioner(before, after, tx.user_id),
  )
  proved require kept_seasons

  kept_limits = tx.keeps_rule(
    "a season starts with its league's allowance, roster limit and length, and keeps them",
    seasons_keep_their_settings(before, after) and settings_fixed_in_season(before, after),
  )
  proved require kept_limits
}

fn seasons_changed_by_commissioner(before: State, after: State, user_id: Str) -> Bool {
  after.seasons.all_changes(before.seasons, (league_id, old_season, new_season) => {
    if before.leagues.get(league_id)?.commissioner_id == user_id { return true }
    (some(earlier), some(later)) = (old_season, new_season) else return false
    later == Season { ..earlier, ledger: later.ledger }
      and new_trade(before, after, league_id, earlier.week) is not none
  })
}

fn seasons_keep_their_settings(before: State, after: State) -> Bool {
  after.seasons.all_changes(before.seasons, (league_id, old_season, new_season) => {
    season = new_season else return false
    if old_season is some(earlier) { return limits_of(season) == limits_of(earlier) }
    row = after.leagues.get(league_id) else return false
    limits_of(season) == limits_in(row.settings)
  })
}

fn settings_fixed_in_season(before: State, after: State) -> Bool {
  after.leagues.all_changes(before.leagues, (league_id, old_league, new_league) => {
    if not before.seasons.has(league_id) { return true }
    (some(earlier), some(later)) = (old_league, new_league) else return false
    limits_in(later.settings) == limits_in(earlier.settings)
  })
}

fn limits_of(season: Season) -> (Int, Int, Int) {
  (season.ledger.allowance, season.ledger.roster_limit, season.last_week)
}

fn limits_in(settings: Settings) -> (Int, Int, Int) {
  (settings.allowance, settings.roster_limit, settings.weeks)
}

// ## Claims

fn keep_claim_rules(before: State, after: State, edit tx: saved_state.Tx) {
  kept_bids = tx.keeps_rule(
    "only its manager can change a team's claims",
    bids_changed_by_manager(before, after, tx.user_id),
  )
  proved require kept_bids

  kept_time = tx.keeps_rule(
    "claims only change while their week is open",
    bids_changed_in_time(before, after, tx.now),
  )
  proved require kept_time
}

fn bids_changed_by_manager(before: State, after: State, user_id: Str) -> Bool {
  after.bids.all_changes(before.bids, ((league_id, _, team_id), _, new_bids) => {
    team_id == user_id and new_bids?.owner == user_id and before.teams.has((league_id, team_id))
  })
}

fn bids_changed_in_time(before: State, after: State, now: Moment) -> Bool {
  after.bids.all_changes(before.bids, ((league_id, week, _), _, _) => {
    is_in_time(before, league_id, week, now)
  })
}

fn is_in_time(db: State, league_id: Str, week: Int, now: Moment) -> Bool {
  season = db.seasons.get(league_id) else return false
  if season.deadline is some(deadline) and now >= deadline { return false }
  season.week == week and week <= season.last_week
}

// ## Offers

fn keep_offer_rules(before: State, after: State, edit tx: saved_state.Tx) {
  kept_offers = tx.keeps_rule(
    "only its sender makes or withdraws an offer, and only its receiver answers it",
    offers_changed_by_their_managers(before, after, tx.user_id),
  )
  proved require kept_offers

  kept_offer_time = tx.keeps_rule(
    "offers only change while their week is open",
    offers_changed_in_time(before, after, tx.now),
  )
  proved require kept_offer_time
}

// An offer ends once, with the terms that it was made on.
fn offers_changed_by_their_managers(before: State, after: State, user_id: Str) -> Bool {
  after.offers.all_changes(before.offers, ((_, sender, receiver), old_offer, new_offer) => {
    offer = new_offer else return false
    was_open = old_offer == TradeOffer { ..offer, status: :open }
    match offer.status {
      :open => user_id == sender and offer.number > (old_offer?.number else 0)
      :withdrawn => user_id == sender and was_open
      :declined | :accepted => user_id == receiver and was_open
    }
  })
}

fn offers_changed_in_time(before: State, after: State, now: Moment) -> Bool {
  after.offers.all_changes(before.offers, ((league_id, _, _), _, new_offer) => {
    new_offer is some(offer) and is_in_time(before, league_id, offer.week, now)
  })
}

// ## Trades

fn keep_trade_rules(before: State, after: State, edit tx: saved_state.Tx) {
  kept_agreement = tx.keeps_rule(
    "a trade is logged just when an open offer is accepted, and on that offer's terms",
    trades_are_agreed(before, after, tx.user_id) and accepted_offers_are_logged(before, after),
  )
  proved require kept_agreement

  kept_whole = tx.keeps_rule(
    "a trade happens whole, and nothing else changes a ledger until its week closes",
    trades_happen_whole(before, after) and ledgers_only_change_by_trades(before, after),
  )
  proved require kept_whole
}

// Returns the trade that a change has added to a week's log, if that's all that it has done there.
fn new_trade(before: State, after: State, league_id: Str, week: Int) -> Trade? {
  logged = after.trades_in(league_id, week)
  trade = try logged.last()
  if logged == before.trades_in(league_id, week) + [trade] { trade } else { none }
}

// The sender agreed by making the offer. The receiver is the user, and adds only their own drops.
fn trades_are_agreed(before: State, after: State, user_id: Str) -> Bool {
  after.trades.all_changes(before.trades, ((league_id, week), _, _) => {
    trade = new_trade(before, after, league_id, week) else return false
    offer = before.offers.get((league_id, trade.sender.team, user_id)) else return false
    offer.week == week
      and offer.status is :open
      and after.offers.get((league_id, trade.sender.team, user_id))?.status == :accepted
      and trade == offer.terms.trade(trade.sender.team, user_id, trade.receiver.drops)
  })
}

fn accepted_offers_are_logged(before: State, after: State) -> Bool {
  after.offers.all_changes(before.offers, ((league_id, sender, _), _, new_offer) => {
    offer = new_offer else return false
    offer.status is not :accepted
      or new_trade(before, after, league_id, offer.week)?.sender.team == sender
  })
}

fn trades_happen_whole(before: State, after: State) -> Bool {
  after.trades.all_changes(before.trades, ((league_id, week), _, _) => {
    trade = new_trade(before, after, league_id, week) else return false
    var books = before.seasons.get(league_id)?.ledger else return false
    if books.trade_flaw(trade) is not none { return false }
    books.exchange(trade)
    after.seasons.get(league_id)?.ledger == books
  })
}

fn ledgers_only_change_by_trades(before: State, after: State) -> Bool {
  after.seasons.all_changes(before.seasons, (league_id, old_season, new_season) => {
    (some(earlier), some(later)) = (old_season, new_season) else return true
    later.week != earlier.week
      or later.ledger == earlier.ledger
      or new_trade(before, after, league_id, earlier.week) is not none
  })
}

// ## Deadlines

fn keep_deadline_rules(before: State, after: State, edit tx: saved_state.Tx) {
  kept_open = tx.keeps_rule(
    "no week closes before its deadline",
    weeks_closed_after_deadline(before, after, tx.now),
  )
  proved require kept_open

  kept_locks = tx.keeps_rule(
    "a week that has locked or closed never reopens",
    weeks_never_reopen(before, after, tx.now),
  )
  proved require kept_locks

  kept_notice = tx.keeps_rule(
    "a deadline isn't removed, or brought forward to less than 24 hours away",
    deadlines_give_notice(before, after, tx.now),
  )
  proved require kept_notice
}

fn weeks_closed_after_deadline(before: State, after: State, now: Moment) -> Bool {
  after.seasons.all_changes(before.seasons, (_, old_season, new_season) => {
    earlier = old_season else return true
    deadline = earlier.deadline else return true
    new_season?.week == earlier.week or now >= deadline
  })
}

fn weeks_never_reopen(before: State, after: State, now: Moment) -> Bool {
  after.seasons.all_changes(before.seasons, (_, old_season, new_season) => {
    earlier = old_season else return true
    later = new_season else return false
    if later.week != earlier.week { return later.week > earlier.week }
    deadline = earlier.deadline else return true
    now < deadline or later.deadline == deadline
  })
}

// Whoever was shown the old deadline can bid until then or for 24 hours, whichever ends first.
fn deadlines_give_notice(before: State, after: State, now: Moment) -> Bool {
  after.seasons.all_changes(before.seasons, (_, old_season, new_season) => {
    shown = old_season?.deadline else return true
    new_season?.deadline is some(deadline) and (deadline >= shown or deadline >= now + 24h)
  })
}

// ## Closing a week

fn results_are_kept(before: State, after: State) -> Bool {
  after.weeks.all_old_rows(before.weeks, _ => false)
    and after.losses.all_old_rows(before.losses, _ => false)
}

// A week's bids are gathered in order of priority, so a team with no place would be left out.
fn every_team_has_one_place(before: State, after: State) -> Bool {
  after.seasons.all_changes(before.seasons, (league_id, _, new_season) => {
    season = new_season else return true
    teams = after.teams.all().under(league_id).keys().map(key => key.1)
    season.ledger.priority.sorted() == teams.sorted()
  })
}

// This is about closing a week. Until then, `ledgers_only_change_by_trades` applies.
fn ledgers_follow_the_log(before: State, after: State) -> Bool {
  only_closed_weeks_logged = after.weeks.all_changes(before.weeks, ((league_id, week), _, _) => {
    before.seasons.get(league_id)?.week == week and after.seasons.get(league_id)?.week != week
  })

  only_closed_weeks_logged
    and after.seasons.all_changes(before.seasons, (league_id, old_season, new_season) => {
      earlier = old_season else return true
      later = new_season else return false
      closed = after.weeks.get((league_id, earlier.week)) else return later.week == earlier.week
      later.week - 1 == earlier.week and replayed(earlier.ledger, closed.moves) == later.ledger
    })
}

// Returns none if one of the moves isn't valid when its turn comes.
fn replayed(take books: Ledger, moves: [Move]) -> Ledger? {
  for move in moves {
    if books.obstacle(move.bid) is not none { return none }
    books.record(move)
  }

  books.end_holds()
  books
}
