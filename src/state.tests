// These tests break each rule in `State.rules` on purpose. The mutations never do, so nothing else
// would notice if a rule were weakened or removed.
import ./game/ledger { sample_ledger }

// Returns whether the rules let `user_id` make this edit, starting from a State in which Ann is
// the commissioner of a league that Bo has joined.
fn is_allowed(user_id: Str, role: Int = 0, make_edit: fn(edit State)) -> Bool {
  var before = State {}
  before.leagues.insert("L", league_of("ann"))
  for id in ["ann", "bo"] { before.teams.insert(("L", id), Team { name: "Owls" }) }
  var after = copy before, tx = saved_state.fake_tx(user_id, Moment.epoch(), role)
  make_edit(edit after)
  saved_state.run_rules(before, after, edit tx)
  tx.broken_rule is none  // It's an Error, whose text() is the rule's message, or else its name.
}

test "only staff can set someone else's name" {
  expect is_allowed("ann", current => current.names.put("ann", "Ann"))
  expect not is_allowed("bo", current => current.names.put("ann", "Ann"))
  expect is_allowed("bo", Role.staff.rank(), current => current.names.put("ann", "Ann"))
}

fn league_of(commissioner_id: Str) -> League {
  League {
    commissioner_id,
    invite_code: "from-{commissioner_id}",
    settings: league.Settings { name: "Sunday League" },
  }
}

test "only its commissioner can change a league" {
  expect is_allowed("ann", current => current.leagues.put("L", league_of("bo")))
  expect not is_allowed("bo", current => current.leagues.put("L", league_of("bo")))
  expect not is_allowed("bo", current => current.leagues.remove("L"))
  expect is_allowed("bo", current => current.leagues.put("M", league_of("bo")))
  expect not is_allowed("bo", current => current.leagues.put("M", league_of("cy")))
}

test "only its manager can change a team" {
  expect is_allowed("bo", current => current.teams.put(("L", "bo"), Team { name: "Elks" }))
  expect not is_allowed("ann", current => current.teams.put(("L", "bo"), Team { name: "Elks" }))
}

fn sample_season() -> Season {
  Season { week: 1, last_week: 2, ledger: sample_ledger(), athletes: [] }
}

test "only the commissioner can start a season" {
  expect is_allowed("ann", current => current.seasons.put("L", sample_season()))
  expect not is_allowed("bo", current => current.seasons.put("L", sample_season()))
}
