// What the proofs leave out, which is what people see once a week has closed. These call the
// exports directly, so that they can try many generated weeks.
import server/saved_state
import ./league { Team }
import ./results { SettledClaim }
import ./seasons { state_in_week_one }
import ./weeks { closing_with_seed }

fn user(id: Str) -> User { backend.fake_user(id) }

fn desk_of(db: State, id: Str) -> Desk {
  market.desk(user(id), db, Moment.epoch(), "L") else panic("no week is open")
}

fn claims_of(db: State, id: Str) -> List<SettledClaim> {
  results.report(user(id), db, "L", 1)?.claims else panic("no week has closed")
}

// There are few athletes, prices and drops, so that ties and clashes are common.
type Person = ann | bo | cy
data Wish { person: Person, athlete: u8, price: u8, drop: Bool? }
type Wishes = List<Wish> where it.size <= 16
data Placed { team: Text, athlete: Int, offer: Offer }

fn claims_for(db: State, wishes: [Wish]) -> List<Placed> {
  free = market.free_agents(user("ann"), db, "L").sorted_by(athlete => -athlete.projection)
  var claims = List<Placed>()
  for wish in wishes {
    (team, athlete) = (Text(wish.person.name), free[wish.athlete % 5].id)
    if claims.any(placed => placed.team == team and placed.athlete == athlete) { continue }
    drop = wish.drop.map(is_first => desk_of(db, team).roster[if is_first { 0 } else { 1 }].id)
    claims.push(Placed {
      team,
      athlete,
      offer: Offer { amount: [40, 0, 40, 70][wish.price % 4], drop },
    })
  }

  claims
}

fn with_claims(opening: State, claims: [Placed]) -> State {
  var db = copy opening
  for placed in claims {
    var tx = saved_state.fake_tx(placed.team, Moment.epoch())
    target = Target { league_id: "L", week: 1, athlete: placed.athlete }
    bids.place(user(placed.team), edit db, edit tx, target, placed.offer)
  }

  db
}

fn closed(pending: State, seed: Int) -> State {
  var db = copy pending, tx = saved_state.fake_tx("ann", Moment.epoch())
  closing_with_seed("L", 1, seed).save(user("ann"), edit db, edit tx)
  db
}

test "once a week has closed, it's as if nobody else had made a claim that failed" (
  wishes: Wishes,
  seed: u8,
  viewer: Person,
) {
  opening = state_in_week_one(seed)
  claims = claims_for(opening, wishes)
  here = closed(with_claims(opening, claims), seed)

  // The log is meant to show that there was a tie.
  visible = claims.filter(placed => {
    verdict =
      claims_of(here, placed.team).first_where(it => it.athlete.id == placed.athlete)?.verdict
    placed.team == viewer.name or verdict is some(:won | :lost_tie)
  })

  expect_alike(viewer.name, here, closed(with_claims(opening, visible), seed))
}

fn expect_alike(viewer_id: Str, here: State, there: State) {
  for asked in [
    Query.my_leagues,
    :overview("L"),
    :desk("L"),
    :free_agents("L"),
    :report("L", 1),
    :log("L"),
    :standings("L"),
  ] {
    expect asked.run(user(viewer_id), here, Moment.epoch())
      == asked.run(user(viewer_id), there, Moment.epoch())
  }
}

// The test above keeps every claim that lost a tie, so it would let the log name their managers.
test "the winner of a tie can't tell who lost it, how many did, or whom they'd have dropped" (
  seed: u8,
) {
  opening = state_in_week_one(seed)
  bos = Wish { person: :bo, athlete: 0, price: 3, drop: none }
  (anns, cys) = (Wish { ..bos, person: :ann }, Wish { ..bos, person: :cy, drop: true })
  rivals: List<Wish> = if each(true, false) { [cys] } else { [anns, cys] }
  here = closed(with_claims(opening, claims_for(opening, [anns, bos])), seed)
  there = closed(with_claims(opening, claims_for(opening, rivals + [bos])), seed)
  expect claims_of(there, "cy")[0].verdict is :lost_tie
  expect_alike("bo", here, there)
}

fn offers_by(db: State, id: Str) -> List<(Int, Int)> {
  claims_of(db, id).map(it => (it.athlete.id, it.amount)).sorted()
}

test "a computer team bids the same whatever the managers have bid" (wishes: Wishes, seed: u8) {
  opening = state_in_week_one(seed)
  (quiet, busy) =
    (closed(opening, seed), closed(with_claims(opening, claims_for(opening, wishes)), seed))
  expect not offers_by(quiet, "tin").is_empty()
  expect offers_by(busy, "tin") == offers_by(quiet, "tin")
}

test "each manager is told how each of their claims ended" (wishes: Wishes, seed: u8) {
  opening = state_in_week_one(seed)
  claims = claims_for(opening, wishes)
  db = closed(with_claims(opening, claims), seed)
  for person in Person.all {
    own = claims.filter(placed => placed.team == person.name)
    expect offers_by(db, person.name) == own.map(it => (it.athlete, Int(it.offer.amount))).sorted()
    for told in claims_of(db, person.name) {
      expect (told.verdict is :won) == desk_of(db, person.name).roster.has(told.athlete)
      expect told.verdict is not :not_valid and not told.reason.is_blank()
    }
  }
}

test "a manager with no rivals wins just what their desk foretold, in its order" (wishes: Wishes) {
  var opening = state_in_week_one(1)
  opening.teams.put(("L", "tin"), Team { name: "tin" })
  pending =
    with_claims(opening, claims_for(opening, wishes.map(wish => Wish { ..wish, person: :bo })))
  foretold = desk_of(pending, "bo").claims.filter(it => it.clash is none)
  expect results.log(user("bo"), closed(pending, 1), "L").map(move => move.athlete.id)
    == foretold.map(it => it.athlete.id)
}
