// What the proofs leave out, which is what people see once a week has closed. These call the
// exports directly, so that they can try many generated weeks.
import ./kit/timeline { Timeline, Who }
import ./kit/wishes {
  Wish, Wishes, claims_for, closed_with, league_for_wishes, settled_bids, with_claims,
}

test "once a week has closed, it's as if nobody else had made a claim that failed" (
  wishes: Wishes,
  seed: u8,
  viewer: Who,
) {
  opening = league_for_wishes(seed)
  claims = claims_for(opening, wishes)
  here = closed_with(opening, claims, seed)

  // The log is meant to show that there was a tie.
  visible = claims.filter(placed => {
    verdict =
      here.report(placed.who).claims.first_where(it => it.athlete.name == placed.athlete)?.verdict
    placed.who == viewer.id or verdict is some(:won | :lost_tie)
  })

  expect_alike(viewer, here, closed_with(opening, visible, seed))
}

fn expect_alike(viewer: Who, here: Timeline, there: Timeline) {
  user = backend.fake_user(viewer.id)
  for asked in [
    Query.my_leagues,
    :overview("L"),
    :desk("L"),
    :free_agents("L"),
    :report("L", 1),
    :log("L"),
    :standings("L"),
  ] {
    expect asked.run(user, here.db, here.now) == asked.run(user, there.db, there.now)
  }
}

// The test above keeps every claim that lost a tie, so it would let the log name their managers.
test "the winner of a tie can't tell who lost it, how many did, or whom they'd have dropped" (
  seed: u8,
) {
  opening = league_for_wishes(seed)
  [first, second, third] =
    Who.all.sorted_by(it => opening.desk(it.id).priority) else panic("not three managers")
  winning = Wish { person: first, athlete: 0, price: 3, drop: none }
  (plain, dropping) =
    (Wish { ..winning, person: second }, Wish { ..winning, person: third, drop: true })
  rivals: List<Wish> = if each(true, false) { [dropping] } else { [plain, dropping] }
  here = closed_with(opening, claims_for(opening, [plain, winning]), seed)
  there = closed_with(opening, claims_for(opening, rivals + [winning]), seed)
  expect there.report(third.id).claims[0].verdict is :lost_tie
  expect_alike(first, here, there)
}

test "a computer team bids the same whatever the managers have bid" (wishes: Wishes, seed: u8) {
  opening = league_for_wishes(seed)
  quiet = closed_with(opening, [], seed)
  busy = closed_with(opening, claims_for(opening, wishes), seed)
  expect not settled_bids(quiet, "Tin").is_empty()
  expect settled_bids(busy, "Tin") == settled_bids(quiet, "Tin")
}

test "each manager is told how each of their claims ended" (wishes: Wishes, seed: u8) {
  opening = league_for_wishes(seed)
  claims = claims_for(opening, wishes)
  league = closed_with(opening, claims, seed)
  for person in Who.all {
    own = claims.filter(placed => placed.who == person.id)
    expect settled_bids(league, person.id) == own.map(it => (it.athlete, Int(it.amount))).sorted()
    for told in league.report(person.id).claims {
      expect (told.verdict is :won) == league.desk(person.id).roster.has(told.athlete)
      expect told.verdict is not :not_valid and not told.reason.is_blank()
    }
  }
}

test "a manager with no rivals wins just what their desk foretold, in its order" (wishes: Wishes) {
  opening = league_for_wishes(1, has_computer: false)
  claims = claims_for(opening, wishes.map(wish => Wish { ..wish, person: :bo }))
  foretold = with_claims(opening, claims).desk("Bo").claims.filter(it => it.clash is none)
  expect closed_with(opening, claims, 1).log("Bo").map(move => move.athlete.id)
    == foretold.map(it => it.athlete.id)
}
