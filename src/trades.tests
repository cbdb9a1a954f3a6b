// What a trade does to pending claims.
import ./kit/timeline { Timeline, swap }

fn verdicts(league: Timeline, who: Str) -> List<Text> {
  league.report(who).claims.map(it => "{it.athlete.name}: {it.verdict.label}. {it.reason}")
}

fn awards(league: Timeline) -> List<(Text, Text, Bool)> {
  league.report("Cy").moves.map(it => (it.team, it.athlete.name, it.won_tie))
}

fn with_five_claims() -> Timeline {
  var league = Timeline.in_week_one()
  league.bid_on("Bo", "X", 80)
  league.bid_on("Bo", "Y", 20, "B1")
  league.bid_on("Bo", "Z", 10)
  league.bid_on("Ann", "Y", 20, "A1")
  league.bid_on("Ann", "X", 5)
  league
}

test "a claim that a trade has made invalid is marked, fails first and makes no tie" {
  var league = with_five_claims(), quiet = Timeline.in_week_one()
  terms = swap("B1", "C1", pays: 30)
  warnings = league.forecast("Bo", terms)
  expect warnings == [("X", :over_allowance(70)), ("Y", :drop_gone)]
  placed = league.desk("Bo").claims.map(it => it.offer)

  expect league.offer("Bo", "Cy", terms) == quiet.offer("Bo", "Cy", terms)
  shown = copy league.tray("Cy").waiting[0].shown
  league.accept("Cy", shown)
  quiet.accept("Cy", shown)
  expect league.desk("Cy") == quiet.desk("Cy") and league.trade_log("Cy") == quiet.trade_log("Cy")
  expect league.desk("Bo").claims.map(it => it.offer) == placed
  expect league.invalid_claims("Bo") == warnings
  expect league.desk("Bo").claims.all(it => it.clash is none)
  expect league.forecast("Bo", swap("B2", "C2")) == []

  league.close("Ann")
  expect verdicts(league, "Bo") == [
    "X: Not valid. A trade left you only $70.",
    "Y: Not valid. A trade took B1, whom this claim would have dropped.",
    "Z: Won. This filled an open spot.",
  ]
  expect awards(league) == [("Owls", "Y", false), ("Elks", "Z", false), ("Owls", "X", false)]
  expect ["Ann", "Bo", "Cy"].map(who => league.desk(who).left) == [75, 60, 130]
  expect league.season().ledger.priority == ["Ann", "Bo", "Cy"]
}

test "a claim counts again if a later trade makes it valid" {
  var league = with_five_claims()
  league.trade("Bo", "Cy", swap("B1", "C1", pays: 30))
  league.trade("Cy", "Bo", swap("C2", "B2", pays: 10))
  expect league.invalid_claims("Bo") == [("Y", :drop_gone)]

  league.close("Ann")
  expect verdicts(league, "Bo") == [
    "X: Won. This filled an open spot.",
    "Y: Not valid. A trade took B1, whom this claim would have dropped.",
    "Z: Not enough left. After winning X for $80, you had $0 left.",
  ]
  expect verdicts(league, "Ann") == ["Y: Won. You dropped A1.", "X: Outbid. Elks won with $80."]
  expect ["Ann", "Bo", "Cy"].map(who => league.desk(who).left) == [80, 0, 120]
}

test "claims with no drop fail if a trade fills the roster, and not if it's declined" {
  var league = Timeline.in_week_one()
  league.bid_on("Bo", "X", 10)
  league.bid_on("Bo", "Y", 10)
  league.bid_on("Ann", "X", 11)
  terms = swap("B1", "C2 C3")
  expect league.forecast("Bo", terms) == [("X", :roster_full), ("Y", :roster_full)]
  shown = league.offer("Bo", "Cy", terms)

  is_accepted = each(false, true)
  if is_accepted { league.accept("Cy", shown) } else { league.decline("Cy", shown) }
  league.close("Ann")
  filled = "Not valid. A trade filled your roster, and this claim named nobody to drop."
  expect verdicts(league, "Bo")
    == if is_accepted {
      ["X: {filled}", "Y: {filled}"]
    } else {
      ["X: Outbid. Owls won with $11.", "Y: Won. This filled an open spot."]
    }
}

test "an invalid claim can be changed to a valid one, or withdrawn" {
  var league = with_five_claims()
  league.trade("Bo", "Cy", swap("B1", "C1", pays: 30))
  league.change_claim("Bo", "Y", 20, "C1")
  expect league.invalid_claims("Bo") == [("X", :over_allowance(70))]
  league.withdraw_claim("Bo", "X")
  expect league.invalid_claims("Bo") == [] and league.desk("Bo").claims.size == 2
}

test "invalid claims can be moved, and are tried in that order once a trade makes them valid" {
  var league = Timeline.in_week_one()
  league.bid_on("Bo", "X", 80)
  league.bid_on("Bo", "Y", 80)
  league.trade("Bo", "Cy", swap("B1", "C1", pays: 30))
  league.move_claim("Bo", "Y", "X")
  expect league.invalid_claims("Bo") == [("Y", :over_allowance(70)), ("X", :over_allowance(70))]

  league.trade("Cy", "Bo", swap("C2", "B2", pays: 10))
  league.close("Ann")
  expect league.desk("Bo").left == 0
  expect verdicts(league, "Bo") == [
    "Y: Won. This filled an open spot.",
    "X: Not enough left. After winning Y for $80, you had $0 left.",
  ]
}
