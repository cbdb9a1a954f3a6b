import ./deadlines { in_march }
import ./trades { Tray }
import ./trading_league { refusal_of, swap, trading_league }

test "an offer that breaks a rule is refused, with the reason" {
  var league = trading_league(has_computer: true)
  for (to, terms, reason) in [
    ("Cy", swap("", "", pays: 10), "At least one athlete has to change teams."),
    ("Cy", swap("B1 B2 B3 B4", "C1"), "Each side can only give up to 3 athletes."),
    ("Cy", swap("B1", "C1", pays: 101), "You only have $100 left."),
    ("Cy", swap("B1", "C1", receives: 101), "Cy has only $100 left."),
    ("Cy", swap("B1", "C1", pays: 1, receives: 1), "Only one side can add dollars."),
    ("Cy", swap("B1", "A1"), "A1 doesn't play for Cy."),
    ("Cy", swap("X", "C1"), "X isn't on your roster."),
    ("Cy", Terms { gives: [-1] }, "That athlete isn't on your roster."),
    ("Cy", swap("B1 B1", "C1"), "An athlete can only be named once."),
    (
      "Cy",
      swap("B1", "C1", drops: "B2"),
      "Your roster has room for this trade, so don't drop anyone.",
    ),
    (
      "Cy",
      swap("B1", "C1 C2 C3"),
      "To stay within the roster limit, drop exactly 1 of your athletes.",
    ),
    ("Cy", swap("B1", "C1 C2 C3", drops: "B1"), "B1 is being traded, so drop someone else."),
    ("Bo", swap("B1", "B2"), "You can't trade with yourself."),
    ("Tin", swap("B1", "T1"), "Computer teams don't trade."),
    ("Di", swap("B1", ""), "That team isn't in this league."),
  ] {
    expect refusal_of(() => { _ = league.offer("Bo", to, terms) }) == reason
  }

  expect league.tray("Bo") == Tray {}
  for _ in 1..=14 { league.close("Ann") }
  expect refusal_of(() => { _ = league.offer("Bo", "Cy", swap("B1", "C1")) })
    == "The season is over."
}

test "a manager has one open offer to each team, and sees how the latest ended" {
  var league = trading_league()
  first = league.offer("Bo", "Cy", swap("B1", "C1"))
  expect refusal_of(() => { _ = league.offer("Bo", "Cy", swap("B2", "C2")) })
    == "You already have an open offer to Cy. Withdraw that one first."
  _ = league.offer("Cy", "Bo", swap("C1", "B1"))
  expect league.tray("Ann") == Tray {}

  league.decline("Ann", league.offer("Bo", "Ann", swap("B1", "A1")))
  league.withdraw_offer("Bo", "Cy")
  expect league.tray("Bo").sent.map(it => (it.receiver.team, it.status))
    == [("Ann", :declined), ("Cy", :withdrawn)]
  expect league.tray("Cy").waiting == [] and league.tray("Ann") == Tray {}
  expect refusal_of(() => league.decline("Cy", first)) == "That offer has already been withdrawn."

  _ = league.offer("Bo", "Cy", swap("B1", "C1"))
  expect refusal_of(() => league.decline("Cy", first))
    == "That offer has ended, and another has been made since."
  expect league.tray("Bo").sent.map(it => it.status) == [:declined, :open]
}

test "an offer lapses when claims lock, and is forgotten when the week closes" {
  var league = trading_league()
  league.set_deadline("Ann", in_march("05T20:00"))
  shown = league.offer("Bo", "Cy", swap("B1", "C1"))
  league.now = in_march("05T20:00") - 1ms
  expect league.tray("Cy").waiting.size == 1 and not league.tray("Bo").sent[0].has_lapsed

  league.now += 1ms
  expect league.tray("Cy") == Tray {} and league.tray("Bo").sent[0].has_lapsed
  too_late = "The deadline has passed, so trading is over for this week."
  expect refusal_of(() => league.decline("Cy", shown)) == too_late
  expect refusal_of(() => league.withdraw_offer("Bo", "Cy")) == too_late

  league.close("Ann")
  expect league.tray("Cy") == Tray {} and league.tray("Bo") == Tray {}
  expect league.offer("Bo", "Cy", swap("B1", "C1")).partner.week == 2
}
