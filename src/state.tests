// These tests break each rule in `State.rules` on purpose. The mutations never do, so nothing else
// would notice if a rule were weakened or removed.
import ./game/ledger { sample_ledger }

// Ann is the commissioner of the leagues L and S, which Bo has joined. S is in its second week.
fn sample_state() -> State {
  var sample = State {}
  for league_id in ["L", "S"] {
    sample.leagues.insert(league_id, League { ..league_of("ann"), invite_code: league_id })
    for id in ["ann", "bo"] { sample.teams.insert((league_id, id), Team { name: "Owls" }) }
  }

  sample.seasons.insert("S", sample_season())
  sample.weeks.insert(("S", 1), closed_week([]))
  sample.losses.insert(("S", 1, "bo"), Private("bo", List<Loss>()))
  sample
}

// Returns whether the rules let `user_id` make this edit to the sample.
fn is_allowed(
  user_id: Str,
  role: Int = 0,
  elapsed: Duration = 0s,
  make_edit: fn(edit State),
) -> Bool {
  before = sample_state()
  var after = copy before, tx = saved_state.fake_tx(user_id, Moment.epoch() + elapsed, role)
  make_edit(edit after)
  saved_state.run_rules(before, after, edit tx)
  tx.broken_rule is none
}

test "only staff can set someone else's name" {
  expect is_allowed("ann", current => current.names.put("ann", "Ann"))
  expect not is_allowed("bo", current => current.names.put("ann", "Ann"))
  expect is_allowed("bo", Role.staff.rank(), current => current.names.put("ann", "Ann"))
}

fn league_of(commissioner_id: Str) -> League {
  League {
    commissioner_id,
    invite_code: "from-{commissioner_id}",
    settings: league.Settings { name: "Sunday League" },
  }
}

test "only its commissioner can change a league" {
  expect is_allowed("ann", current => current.leagues.put("L", league_of("bo")))
  expect not is_allowed("bo", current => current.leagues.put("L", league_of("bo")))
  expect not is_allowed("bo", current => current.leagues.remove("L"))
  expect is_allowed("bo", current => current.leagues.put("M", league_of("bo")))
  expect not is_allowed("bo", current => current.leagues.put("M", league_of("cy")))
}

test "only its manager can change a team" {
  expect is_allowed("bo", current => current.teams.put(("L", "bo"), Team { name: "Elks" }))
  expect not is_allowed("ann", current => current.teams.put(("L", "bo"), Team { name: "Elks" }))
  expect is_allowed("ann", current => current.teams.remove(("L", "bo")))
  expect not is_allowed("bo", current => current.teams.remove(("L", "ann")))
}

test "no team joins or leaves during a season" {
  expect is_allowed("bo", current => current.teams.put(("S", "bo"), Team { name: "Elks" }))
  expect not is_allowed("di", current => current.teams.put(("S", "di"), Team { name: "Yaks" }))
  expect not is_allowed("bo", current => current.teams.remove(("S", "bo")))
}

fn sample_season() -> Season {
  Season {
    week: 2,
    last_week: 3,
    ledger: sample_ledger(),
    athletes: [],
    deadline: Moment.epoch() + 1h,
  }
}

test "only the commissioner can start a season" {
  expect is_allowed("ann", current => current.seasons.put("L", sample_season()))
  expect not is_allowed("bo", current => current.seasons.put("L", sample_season()))
}

fn put_bids(edit current: State, league_id: Str, week: Int, team: Str) {
  current.bids.put((league_id, week, team), Private(team, List<Bid>()))
}

test "only its manager can change a team's claims" {
  expect is_allowed("bo", current => put_bids(edit current, "S", 2, "bo"))
  expect not is_allowed("ann", current => put_bids(edit current, "S", 2, "bo"))
  expect not is_allowed("di", current => put_bids(edit current, "S", 2, "di"))
}

test "claims only change while their week is open" {
  expect not is_allowed("bo", current => put_bids(edit current, "S", each(1, 3), "bo"))
  expect not is_allowed("bo", current => put_bids(edit current, "L", 1, "bo"))
  expect not is_allowed("bo", elapsed: 1h, current => put_bids(edit current, "S", 2, "bo"))
}

fn closed_week(moves: [Move]) -> ClosedWeek { ClosedWeek { closed_at: Moment.epoch(), moves } }

const signing = Move { bid: Bid { team: "bo", athlete: 10, amount: 5 } }

test "a week's results are never rewritten" {
  expect not is_allowed("ann", current => current.weeks.put(("S", 1), closed_week([signing])))
  expect not is_allowed("ann", current => current.losses.remove(("S", 1, "bo")))
}

test "a ledger changes only as the log says" {
  (is_logged, is_recorded, is_advanced) = (each(true, false), each(true, false), each(true, false))
  was_allowed = is_allowed("ann", current => {
    var season = sample_season()
    if is_logged { current.weeks.put(("S", 2), closed_week([signing])) }
    if is_recorded { season.ledger.record(signing) }
    if is_advanced { season.week += 1 }
    current.seasons.put("S", season)
  })

  expect was_allowed == (is_logged == is_recorded and is_logged == is_advanced)
}
