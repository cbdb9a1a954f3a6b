// Who is marked, and for whom.
import ./kit/common { in_march }
import ./kit/timeline { Timeline, swap }

// The names of those whom `who` sees marked "In an offer", and then "Named as a drop".
fn marked(league: Timeline, who: Str) -> (Text, Text) {
  shown = league.desk(who).marks
  (names_of(league, shown.in_offer), names_of(league, shown.named_as_drop))
}

fn names_of(league: Timeline, ids: [Int]) -> Text {
  pool = league.season().athletes
  List.filled_by(pool.size, id => id).filter(id => ids.has(id)).map(id => pool[id].name).join(" ")
}

test "an offer marks its athletes for its two managers, and not for the commissioner" {
  var league = Timeline.in_week_one()
  _ = league.offer("Bo", "Cy", swap("B1", "C1"))
  expect marked(league, each("Bo", "Cy")) == ("B1 C1", "")
  expect marked(league, "Ann") == ("", "")
}

test "an athlete in two offers stays marked when one is withdrawn" {
  var league = Timeline.in_week_one()
  _ = league.offer("Bo", "Cy", swap("B1", "C1"))
  _ = league.offer("Bo", "Ann", swap("B1", "A1"))
  expect marked(league, "Bo") == ("A1 B1 C1", "") and marked(league, "Cy") == ("B1 C1", "")
  league.withdraw_offer("Bo", "Cy")
  expect marked(league, "Bo") == ("A1 B1", "") and marked(league, "Cy") == ("", "")
}

test "a drop is marked for its manager alone, while any claim names it" {
  var league = Timeline.in_week_one()
  league.bid_on("Bo", "X", 10, "B2")
  league.bid_on("Bo", "Y", 5, "B2")
  expect marked(league, "Bo") == ("", "B2")
  expect marked(league, "Ann") == ("", "") and marked(league, "Cy") == ("", "")

  league.withdraw_claim("Bo", "X")
  expect marked(league, "Bo") == ("", "B2")
  league.change_claim("Bo", "Y", 5, "B3")
  expect marked(league, "Bo") == ("", "B3")
}

test "a drop who is traded away loses both marks, and gets one back if they return" {
  var league = Timeline.in_week_one()
  shown = league.offer("Bo", "Cy", swap("B1", "C1"))
  league.bid_on("Bo", "X", 10, "B1")
  expect marked(league, "Bo") == ("B1 C1", "B1") and marked(league, "Cy") == ("B1 C1", "")
  league.accept("Cy", shown)
  expect league.invalid_claims("Bo") == [("X", :drop_gone)]
  expect marked(league, "Bo") == ("", "") and marked(league, "Cy") == ("", "")
  league.trade("Cy", "Bo", swap("B1", ""))
  expect marked(league, "Bo") == ("", "B1")
}

test "an offer marks its sender's drops too, until it's declined or its week closes" {
  var league = Timeline.in_week_one(roster_limit: 6)
  shown = league.offer("Bo", "Cy", swap("B1", "C1 C2", drops: "B6"))
  expect ["Bo", "Cy"].all(who => marked(league, who) == ("B1 B6 C1 C2", ""))
  if each(true, false) { league.decline("Cy", shown) } else { league.close("Ann") }
  expect ["Bo", "Cy"].all(who => marked(league, who) == ("", ""))
}

test "a claim that a trade has made invalid still marks its drop" {
  var league = Timeline.in_week_one()
  league.bid_on("Bo", "X", 80, "B2")
  league.trade("Bo", "Cy", swap("", "C1", pays: 30))
  expect league.invalid_claims("Bo") == [("X", :over_allowance(70))]
  expect marked(league, "Bo") == ("", "B2")
}

test "an offer's marks go at the deadline, and a drop's at the close, even if its claim loses" {
  var league = Timeline.with_deadline()
  _ = league.offer("Bo", "Cy", swap("B1", "C1"))
  league.bid_on("Bo", "X", 10, "B2")
  if each(false, true) { league.bid_on("Cy", "X", 11) }
  league.now = in_march("05T20:00") - each(1m, 1ms)
  expect marked(league, "Bo") == ("B1 C1", "B2")
  league.now = in_march("05T20:00")
  expect marked(league, "Bo") == ("", "B2") and marked(league, "Cy") == ("", "")
  league.close("Ann")
  expect marked(league, "Bo") == ("", "")
}

test "an open offer doesn't mark an athlete whom another trade has taken" {
  var league = Timeline.in_week_one()
  _ = league.offer("Bo", "Cy", swap("B1", "C1"))
  league.trade("Bo", "Ann", swap("B1", "A1"))
  expect ["Bo", "Cy"].all(who => marked(league, who) == ("C1", ""))
  league.trade("Ann", "Bo", swap("B1", "A1"))
  expect ["Bo", "Cy"].all(who => marked(league, who) == ("B1 C1", ""))
}
