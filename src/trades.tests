// What a trade does to pending claims.
import calls { Edit, Seen }
import ./bids { Offer }
import ./results { Report }
import ./timeline { Timeline }
import ./trading_league { id_of, swap, trading_league }

fn report_of(league: Timeline, who: Str) -> Report {
  results.report(backend.fake_user(who), league.db, "L", 1) else panic("no week has closed")
}

fn verdicts(league: Timeline, who: Str) -> List<Text> {
  report_of(league, who).claims.map(it => "{it.athlete.name}: {it.verdict.label}. {it.reason}")
}

fn awards(league: Timeline) -> List<(Text, Text, Bool)> {
  report_of(league, "Cy").moves.map(it => (it.team, it.athlete.name, it.won_tie))
}

fn with_five_claims() -> Timeline {
  var league = trading_league()
  league.bid_on("Bo", "X", 80)
  league.bid_on("Bo", "Y", 20, "B1")
  league.bid_on("Bo", "Z", 10)
  league.bid_on("Ann", "Y", 20, "A1")
  league.bid_on("Ann", "X", 5)
  league
}

test "a claim that a trade has made invalid is marked, fails first and makes no tie" {
  var league = with_five_claims(), quiet = trading_league()
  terms = swap("B1", "C1", pays: 30)
  warnings = league.forecast("Bo", terms)
  expect warnings == [("X", :over_allowance(70)), ("Y", :drop_gone)]
  placed = league.desk("Bo").claims.map(it => it.offer)

  expect league.offer("Bo", "Cy", terms) == quiet.offer("Bo", "Cy", terms)
  shown = copy league.tray("Cy").waiting[0].shown
  league.accept("Cy", shown)
  quiet.accept("Cy", shown)
  expect league.desk("Cy") == quiet.desk("Cy") and league.trade_log("Cy") == quiet.trade_log("Cy")
  expect league.desk("Bo").claims.map(it => it.offer) == placed
  expect league.invalid_claims("Bo") == warnings
  expect league.desk("Bo").claims.all(it => it.clash is none)
  expect league.forecast("Bo", swap("B2", "C2")) == []

  league.close("Ann")
  expect verdicts(league, "Bo") == [
    "X: Not valid. A trade left you only $70.",
    "Y: Not valid. A trade took B1, whom this claim would have dropped.",
    "Z: Won. This filled an open spot.",
  ]
  expect awards(league) == [("Ann", "Y", false), ("Bo", "Z", false), ("Ann", "X", false)]
  expect ["Ann", "Bo", "Cy"].map(who => league.desk(who).left) == [75, 60, 130]
  expect league.season().ledger.priority == ["Ann", "Bo", "Cy"]
}

test "a claim counts again if a later trade makes it valid" {
  var league = with_five_claims()
  league.trade("Bo", "Cy", swap("B1", "C1", pays: 30))
  league.trade("Cy", "Bo", swap("C2", "B2", pays: 10))
  expect league.invalid_claims("Bo") == [("Y", :drop_gone)]

  league.close("Ann")
  expect verdicts(league, "Bo") == [
    "X: Won. This filled an open spot.",
    "Y: Not valid. A trade took B1, whom this claim would have dropped.",
    "Z: Not enough left. After winning X for $80, you had $0 left.",
  ]
  expect verdicts(league, "Ann") == ["Y: Won. You dropped A1.", "X: Outbid. Bo won with $80."]
  expect ["Ann", "Bo", "Cy"].map(who => league.desk(who).left) == [80, 0, 120]
}

test "claims with no drop fail if a trade fills the roster, and not if it's declined" {
  var league = trading_league()
  league.bid_on("Bo", "X", 10)
  league.bid_on("Bo", "Y", 10)
  league.bid_on("Ann", "X", 11)
  terms = swap("B1", "C2 C3")
  expect league.forecast("Bo", terms) == [("X", :roster_full), ("Y", :roster_full)]
  shown = league.offer("Bo", "Cy", terms)

  is_accepted = each(false, true)
  if is_accepted { league.accept("Cy", shown) } else { league.decline("Cy", shown) }
  league.close("Ann")
  filled = "Not valid. A trade filled your roster, and this claim named nobody to drop."
  expect verdicts(league, "Bo")
    == if is_accepted {
      ["X: {filled}", "Y: {filled}"]
    } else {
      ["X: Outbid. Ann won with $11.", "Y: Won. This filled an open spot."]
    }
}

test "an invalid claim can be changed to a valid one, or withdrawn" {
  var league = with_five_claims()
  league.trade("Bo", "Cy", swap("B1", "C1", pays: 30))
  [x, y, _] = league.desk("Bo").claims else panic("not three claims")
  league.change("Bo", (user, db, tx) => {
    _ = bids.change(user, edit db, edit tx, y.target, Edit.of(y.offer, Offer {
      amount: 20,
      drop: id_of("C1"),
    }))
  })

  expect league.invalid_claims("Bo") == [("X", :over_allowance(70))]
  league.change(
    "Bo",
    (user, db, tx) => bids.withdraw(user, edit db, edit tx, x.target, Seen.of(x.offer)),
  )
  expect league.invalid_claims("Bo") == [] and league.desk("Bo").claims.size == 2
}
