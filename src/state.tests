// These tests break each rule in `State.rules` on purpose. The mutations never do, so nothing else
// would notice if a rule were weakened or removed.
import ./league { OfferStatus, Terms }

// For other tests, which can't see the private tables.
pub fn empty_state() -> State { State {} }

// Ann is the commissioner of the leagues L and S, which Bo and Cy have joined. S is in week 2,
// and Bo has an open offer to Cy.
fn sample_state() -> State {
  var sample = State {}
  for league_id in ["L", "S"] {
    sample.leagues.insert(league_id, League { ..league_of("ann"), invite_code: league_id })
    for id in ["ann", "bo", "cy"] { sample.teams.insert((league_id, id), Team { name: "Owls" }) }
  }

  sample.seasons.insert("S", sample_season())
  sample.weeks.insert(("S", 1), closed_week([]))
  sample.losses.insert(("S", 1, "bo"), Private("bo", List<Loss>()))
  sample.offers.insert(("S", "bo", "cy"), sample_offer)
  sample
}

const sample_offer = TradeOffer { week: 2, number: 1, terms: Terms { gives: [1], receives: 5 } }

// Returns whether the rules let `user_id` make this edit to the sample.
fn is_allowed(
  user_id: Str,
  role: Int = 0,
  elapsed: Duration = 0s,
  make_edit: fn(edit State),
) -> Bool {
  broken_rule(user_id, role, elapsed, make_edit) is none
}

fn broken_rule(
  user_id: Str,
  role: Int = 0,
  elapsed: Duration = 0s,
  make_edit: fn(edit State),
) -> Text? {
  before = sample_state()
  var after = copy before, tx = saved_state.fake_tx(user_id, Moment.epoch() + elapsed, role)
  make_edit(edit after)
  saved_state.run_rules(before, after, edit tx)
  tx.broken_rule.map(broken => "{broken}")
}

test "only staff can set someone else's name" {
  expect is_allowed("ann", current => current.names.put("ann", "Ann"))
  expect not is_allowed("bo", current => current.names.put("ann", "Ann"))
  expect is_allowed("bo", Role.staff.rank(), current => current.names.put("ann", "Ann"))
}

fn league_of(commissioner_id: Str) -> League {
  League {
    commissioner_id,
    invite_code: "from-{commissioner_id}",
    settings: Settings { name: "Sunday League", weeks: 3 },
  }
}

test "only its commissioner can change a league" {
  expect is_allowed("ann", current => current.leagues.put("L", league_of("bo")))
  expect not is_allowed("bo", current => current.leagues.put("L", league_of("bo")))
  expect not is_allowed("bo", current => current.leagues.remove("L"))
  expect is_allowed("bo", current => found_league(edit current, "M", "bo"))
  expect broken_rule("bo", current => found_league(edit current, "M", "cy")) is some(rule)
    and rule.contains("only its commissioner")
}

// This is the league S once `successor` has taken it over.
fn taken_over(successor: Str, elapsed: Duration) -> League {
  League { ..league_of(successor), invite_code: "S", changed_hands_at: Moment.epoch() + elapsed }
}

test "a manager can take over an overdue week, and change nothing else" {
  taken = taken_over("bo", 73h)
  expect is_allowed("bo", elapsed: 73h, current => current.leagues.put("S", taken))
  expect not is_allowed("cy", elapsed: 73h, current => current.leagues.put("S", taken))
  early = 73h - 1ms
  expect not is_allowed(
    "bo",
    elapsed: early,
    current => current.leagues.put("S", taken_over("bo", early)),
  )
  for row in [
    League { ..taken, invite_code: "new" },
    League { ..taken, settings: Settings { ..taken.settings, name: "Bo's League" } },
    League { ..taken, changed_hands_at: Moment.epoch() + 1_000h },
  ] {
    expect not is_allowed("bo", elapsed: 73h, current => current.leagues.put("S", row))
  }

  in_preseason = League { ..taken, invite_code: "L" }
  expect not is_allowed("bo", elapsed: 73h, current => current.leagues.put("L", in_preseason))
  by_stranger =
    broken_rule("di", elapsed: 73h, current => current.leagues.put("S", taken_over("di", 73h)))
  expect by_stranger is some(rule) and rule.contains("only its commissioner")
}

test "a commissioner's time runs from the week's deadline or opening, and from their appointment" {
  (start, usual) = (Moment.epoch(), sample_season())
  var db = sample_state()
  expect not has_had_their_time(db, "S", start + 2h, start + 73h)
  expect has_had_their_time(db, "S", start + 2h, start + 74h)
  for (season, wait) in [
    (Season { ..usual, deadline: none }, 336h),
    (Season { ..usual, deadline: none, week: 1, started_at: start + 1h }, 337h),
  ] {
    db.seasons.put("S", season)
    expect has_had_their_time(db, "S", none, start + wait)
    expect not has_had_their_time(db, "S", none, start + wait - 1ms)
  }

  for season in [Season { ..usual, deadline: none, week: 1 }, Season { ..usual, week: 4 }] {
    db.seasons.put("S", season)
    expect not has_had_their_time(db, "S", none, start + 10_000h)
  }
}

test "a commissioner who keeps the job can't restart the wait for a takeover" {
  expect is_allowed("ann", current => current.leagues.put("S", taken_over("bo", 0s)))
  expect not is_allowed("ann", current => current.leagues.put("S", taken_over("ann", 0s)))
  restarted = Season { ..sample_season(), started_at: Moment.epoch() }
  expect not is_allowed("ann", current => current.seasons.put("S", restarted))
}

fn found_league(edit current: State, league_id: Str, commissioner_id: Str) {
  current.leagues.put(league_id, League { ..league_of(commissioner_id), invite_code: league_id })
  current.teams.put((league_id, commissioner_id), Team { name: "Owls" })
}

test "a commissioner has a team in their league" {
  expect not is_allowed("bo", current => current.leagues.put("M", league_of("bo")))
  expect not is_allowed("ann", current => current.leagues.put("L", league_of("di")))
  expect not is_allowed("ann", current => current.teams.remove(("L", "ann")))
}

test "nobody joins too many leagues" {
  more = each(98, 99)  // Bo is in two already.
  was_allowed = is_allowed("bo", current => {
    for i in 0..more { found_league(edit current, "M{i}", "bo") }
  })

  expect was_allowed == (more == 98)
}

test "only its manager can change a team" {
  expect is_allowed("bo", current => current.teams.put(("L", "bo"), Team { name: "Elks" }))
  expect not is_allowed("ann", current => current.teams.put(("L", "bo"), Team { name: "Elks" }))
  expect is_allowed("ann", current => current.teams.remove(("L", "bo")))
  expect not is_allowed("bo", current => current.teams.remove(("L", "ann")))
}

test "only the commissioner adds a computer team" {
  robot = Team { name: "Tin Titans", is_computer: true }
  expect is_allowed("ann", current => current.teams.put(("L", "tin"), robot))
  expect not is_allowed("bo", current => current.teams.put(("L", "tin"), robot))
}

test "no team joins or leaves during a season" {
  expect is_allowed("bo", current => current.teams.put(("S", "bo"), Team { name: "Elks" }))
  expect not is_allowed("di", current => current.teams.put(("S", "di"), Team { name: "Yaks" }))
  expect not is_allowed("bo", current => current.teams.remove(("S", "bo")))
}

// Bo has athlete 1.
fn sample_books() -> Ledger {
  var books = Ledger(100, 7, ["ann", "bo", "cy"])
  books.record(Move { bid: Bid { team: "bo", athlete: 1, amount: 0 } })
  books
}

fn sample_season() -> Season {
  Season {
    week: 2,
    last_week: 3,
    ledger: sample_books(),
    athletes: [],
    deadline: Moment.epoch() + 1h,
  }
}

test "only the commissioner can start a season" {
  expect is_allowed("ann", current => current.seasons.put("L", sample_season()))
  expect not is_allowed("bo", current => current.seasons.put("L", sample_season()))
}

test "a season starts with its league's limits, and keeps them" {
  (league_id, usual) = (each("L", "S"), sample_season())
  for season in [
    Season { ..usual, last_week: 4 },
    Season { ..usual, ledger: Ledger(101, 7, usual.ledger.priority) },
    Season { ..usual, ledger: Ledger(100, 8, usual.ledger.priority) },
  ] {
    expect not is_allowed("ann", current => current.seasons.put(league_id, season))
  }
}

fn may_choose(league_id: Str, settings: Settings) -> Bool {
  is_allowed("ann", current => current.leagues.put(league_id, League {
    ..league_of("ann"),
    settings,
  }))
}

test "during its season, a league can be renamed, but not given other limits or removed" {
  usual = copy league_of("ann").settings
  expect may_choose("S", Settings { ..usual, name: "Monday League" })
  for settings in [
    Settings { ..usual, allowance: 101 },
    Settings { ..usual, roster_limit: 8 },
    Settings { ..usual, weeks: 4 },
  ] {
    expect may_choose("L", settings) and not may_choose("S", settings)
  }

  expect not is_allowed("ann", current => current.leagues.remove("S"))
  expect not is_allowed("ann", current => current.seasons.remove("S"))
}

fn may_start_with(priority: [Text]) -> Bool {
  season = Season { ..sample_season(), ledger: Ledger(100, 7, priority) }
  is_allowed("ann", current => current.seasons.put("L", season))
}

test may_start_with {
  ["cy", "ann", "bo"]        => true
  ["ann", "bo"]              => false
  ["ann", "bo", "di"]        => false
  ["ann", "bo", "cy", "ann"] => false
}

fn put_bids(edit current: State, league_id: Str, week: Int, team: Str) {
  current.bids.put((league_id, week, team), Private(team, List<Bid>()))
}

test "only its manager can change a team's claims" {
  expect is_allowed("bo", current => put_bids(edit current, "S", 2, "bo"))
  expect not is_allowed("ann", current => put_bids(edit current, "S", 2, "bo"))
  expect not is_allowed("di", current => put_bids(edit current, "S", 2, "di"))
  anns = Private("ann", List<Bid>())
  expect not is_allowed(each("ann", "bo"), current => current.bids.put(("S", 2, "bo"), anns))
}

test "claims only change while their week is open" {
  expect not is_allowed("bo", current => put_bids(edit current, "S", each(1, 3), "bo"))
  expect not is_allowed("bo", current => put_bids(edit current, "L", 1, "bo"))
  expect not is_allowed("bo", elapsed: 1h, current => put_bids(edit current, "S", 2, "bo"))
}

fn closed_week(moves: [Move]) -> ClosedWeek { ClosedWeek { closed_at: Moment.epoch(), moves } }

const signing = Move { bid: Bid { team: "bo", athlete: 10, amount: 5 } }

test "a week's results are never rewritten" {
  expect not is_allowed("ann", current => current.weeks.put(("S", 1), closed_week([signing])))
  expect not is_allowed("ann", current => current.losses.remove(("S", 1, "bo")))
}

fn close_sample_week(edit current: State, next_deadline: Moment?) {
  current.weeks.put(("S", 2), closed_week([]))
  current.seasons.put("S", Season { ..sample_season(), week: 3, deadline: next_deadline })
}

test "no week closes before its deadline" {
  next = Moment.epoch() + 169h
  expect is_allowed("ann", elapsed: 1h, current => close_sample_week(edit current, next))
  expect broken_rule("ann", elapsed: 1h - 1ms, current => close_sample_week(edit current, next))
      is some(rule)
    and rule.contains("no week closes before its deadline")
}

fn may_move_deadline(elapsed: Duration, to: Duration?) -> Bool {
  season = Season { ..sample_season(), deadline: to.map(it => Moment.epoch() + it) }
  is_allowed("ann", elapsed: elapsed, current => current.seasons.put("S", season))
}

test "a week that has locked or closed never reopens" {
  expect may_move_deadline(1h - 1ms, 48h) and not may_move_deadline(1h, 48h)
  went_back = broken_rule("ann", elapsed: 1h, current => {
    current.seasons.put("S", Season { ..sample_season(), week: 1 })
  })

  expect went_back is some(rule) and rule.contains("never reopens")
}

test "a deadline isn't removed, or brought forward to less than 24 hours away" {
  expect may_move_deadline(-24h, 0s) and not may_move_deadline(-24h, -1ms)
  expect may_move_deadline(0s, 2h) and not may_move_deadline(0s, none)
  expect not is_allowed("ann", elapsed: 1h, current => close_sample_week(edit current, none))
}

test "a ledger changes only as the log says" {
  (is_logged, is_recorded, is_advanced) = (each(true, false), each(true, false), each(true, false))
  was_allowed = is_allowed("ann", elapsed: 1h, current => {
    var season = sample_season()
    if is_logged { current.weeks.put(("S", 2), closed_week([signing])) }
    if is_recorded { season.ledger.record(signing) }
    if is_advanced { season.week += 1 }
    current.seasons.put("S", season)
  })

  expect was_allowed == (is_logged == is_recorded and is_logged == is_advanced)
}

fn may_save(user_id: Str, offer: TradeOffer, elapsed: Duration = 0s) -> Bool {
  is_allowed(user_id, elapsed: elapsed, current => current.offers.put(("S", "bo", "cy"), offer))
}

fn ended(status: OfferStatus) -> TradeOffer { TradeOffer { ..sample_offer, status } }

test "only its sender makes or withdraws an offer, and only its receiver answers it" {
  user_id = each("ann", "bo", "cy")
  expect may_save(user_id, TradeOffer { ..sample_offer, number: 2 }) == (user_id == "bo")
  expect may_save(user_id, ended(:withdrawn)) == (user_id == "bo")
  expect may_save(user_id, ended(:declined)) == (user_id == "cy")
  expect not is_allowed(user_id, current => current.offers.remove(("S", "bo", "cy")))
  for offer in [sample_offer, ended(:withdrawn), ended(:declined)] {
    expect not may_save(user_id, TradeOffer { ..offer, terms: Terms { gives: [2] } })
  }
}

test "offers only change while their week is open" {
  expect not may_save("bo", TradeOffer { ..sample_offer, number: 2, week: each(1, 3) })
  expect not may_save("cy", ended(:declined), elapsed: 1h)
}

fn exchange_in(edit current: State, trade: Trade) {
  var season = sample_season()
  if season.ledger.trade_flaw(trade) is not none { panic("the trade isn't valid") }
  season.ledger.exchange(trade)
  current.seasons.put("S", season)
}

fn complete(edit current: State, trade: Trade) {
  exchange_in(edit current, trade)
  current.trades.put(("S", 2), [trade])
  current.offers.put(("S", "bo", "cy"), ended(:accepted))
}

test "a trade is accepted, logged and carried out all at once, or not at all" {
  (is_accepted, is_logged, is_moved) = (each(true, false), each(true, false), each(true, false))
  (user_id, trade) = (each("ann", "bo", "cy"), sample_offer.terms.trade("bo", "cy"))
  was_allowed = is_allowed(user_id, current => {
    if is_accepted { current.offers.put(("S", "bo", "cy"), ended(:accepted)) }
    if is_logged { current.trades.put(("S", 2), [trade]) }
    if is_moved { exchange_in(edit current, trade) }
  })

  steps = [is_accepted, is_logged, is_moved].count(is_done => is_done)
  expect was_allowed == (steps == 0 or (steps == 3 and user_id == "cy"))
}

test "a trade is on its offer's terms and in time, and changes nothing else of the season" {
  (agreed, cheaper) = (sample_offer.terms.trade("bo", "cy"), Terms { gives: [1] }.trade("bo", "cy"))
  expect not is_allowed("cy", current => complete(edit current, cheaper))
  expect not is_allowed("cy", elapsed: 1h, current => complete(edit current, agreed))
  expect not is_allowed("cy", current => {
    complete(edit current, agreed)
    exchange_in(edit current, cheaper)
  })

  expect not is_allowed("cy", current => {
    complete(edit current, agreed)
    _ = current.seasons.update("S", season => { season.deadline = Moment.epoch() + 48h })
  })
}
