import random
import tasks
import server/scenarios { kill, start }
import ./game/computer
import ./kit/common { in_march, refusal_of }
import ./kit/scene { Cast, desk_of, in_week_one, make_offer }
import ./kit/timeline { Timeline, id_of, swap }
import ./main { play }
import ./marks { Marks }
import ./seasons
import ./trades { ListedSide, Tray }
import ./weeks

test "an offer that breaks a rule is refused, with the reason" {
  var league = Timeline.in_week_one(has_computer: true)
  for (to, terms, reason) in [
    ("Cy", swap("", "", pays: 10), "At least one athlete has to change teams."),
    ("Cy", swap("B1 B2 B3 B4", "C1"), "Each side can only give up to 3 athletes."),
    ("Cy", swap("B1", "C1", pays: 101), "You only have $100 left."),
    ("Cy", swap("B1", "C1", receives: 101), "Rams has only $100 left."),
    ("Cy", swap("B1", "C1", pays: 1, receives: 1), "Only one side can add dollars."),
    ("Cy", swap("B1", "A1"), "A1 doesn't play for Rams."),
    ("Cy", swap("X", "C1"), "X isn't on your roster."),
    ("Cy", Terms { gives: [-1] }, "That athlete isn't on your roster."),
    ("Cy", swap("B1 B1", "C1"), "An athlete can only be named once."),
    (
      "Cy",
      swap("B1", "C1", drops: "B2"),
      "Your roster has room for this trade, so don't drop anyone.",
    ),
    (
      "Cy",
      swap("B1", "C1 C2 C3"),
      "To stay within the roster limit, drop exactly 1 of your athletes.",
    ),
    ("Cy", swap("B1", "C1 C2 C3", drops: "B1"), "B1 is being traded, so drop someone else."),
    ("Bo", swap("B1", "B2"), "You can't trade with yourself."),
    ("Tin", swap("B1", "T1"), "Computer teams don't trade."),
    ("Di", swap("B1", ""), "That team isn't in this league."),
  ] {
    expect refusal_of(() => { _ = league.offer("Bo", to, terms) }) == reason
  }

  expect league.tray("Bo") == Tray {}
  for _ in 1..=14 { league.close("Ann") }
  expect refusal_of(() => { _ = league.offer("Bo", "Cy", swap("B1", "C1")) })
    == "The season is over."
}

test "a manager has one open offer to each team, and sees how the latest ended" {
  var league = Timeline.in_week_one()
  first = league.offer("Bo", "Cy", swap("B1", "C1"))
  expect refusal_of(() => { _ = league.offer("Bo", "Cy", swap("B2", "C2")) })
    == "You already have an open offer to Rams. Withdraw that one first."
  _ = league.offer("Cy", "Bo", swap("C1", "B1"))
  expect league.tray("Ann") == Tray {}

  league.decline("Ann", league.offer("Bo", "Ann", swap("B1", "A1")))
  league.withdraw_offer("Bo", "Cy")
  expect league.tray("Bo").sent.map(it => (it.receiver.team, it.status))
    == [("Owls", :declined), ("Rams", :withdrawn)]
  expect league.tray("Cy").waiting == [] and league.tray("Ann") == Tray {}
  expect refusal_of(() => league.decline("Cy", first)) == "That offer has already been withdrawn."

  _ = league.offer("Bo", "Cy", swap("B1", "C1"))
  expect refusal_of(() => league.decline("Cy", first))
    == "That offer has ended, and another has been made since."
  expect league.tray("Bo").sent.map(it => it.status) == [:declined, :open]
}

test "an offer lapses when claims lock, and is forgotten when the week closes" {
  var league = Timeline.with_deadline()
  shown = league.offer("Bo", "Cy", swap("B1", "C1"))
  league.now = in_march("05T20:00") - 1ms
  expect league.tray("Cy").waiting.size == 1 and not league.tray("Bo").sent[0].has_lapsed

  league.now += 1ms
  expect league.tray("Cy") == Tray {} and league.tray("Bo").sent[0].has_lapsed
  too_late = "The deadline has passed, so trading is over for this week."
  expect refusal_of(() => league.decline("Cy", shown)) == too_late
  expect refusal_of(() => league.withdraw_offer("Bo", "Cy")) == too_late

  league.close("Ann")
  expect league.tray("Cy") == Tray {} and league.tray("Bo") == Tray {}
  expect league.offer("Bo", "Cy", swap("B1", "C1")).partner.week == 2
}

// ## Accepting

fn summary(side: ListedSide) -> Text {
  (gives, drops) = (side.gives.map(it => it.name), side.drops.map(it => it.name))
  "{side.team} gives [{gives.join(" ")}], pays ${side.pays} and drops [{drops.join(" ")}]"
}

test "only its receiver accepts an offer, once, and the trade is logged at once" {
  var league = Timeline.in_week_one()
  shown = league.offer("Bo", "Cy", swap("B1", "C1", pays: 30))
  expect league.tray("Ann") == Tray {} and league.trade_log("Ann") == []
  for who in ["Ann", "Bo"] {
    for team_id in ["Bo", "Cy"] {
      guess = ShownOffer { ..shown, partner: Partner { ..shown.partner, team_id } }
      expect refusal_of(() => league.accept(who, guess)) == "You have no such offer."
    }
  }

  league.accept("Cy", shown)
  expect refusal_of(() => league.accept("Cy", shown)) == "That offer has already been accepted."
  expect league.holdings("Bo") == "B2 B3 B4 B5 B6 C1 $70"
  expect league.holdings("Cy") == "B1 C2 C3 C4 C5 C6 $130"
  expect league.tray("Bo").sent[0].status is :accepted
  expect league.trade_log("Ann").flat_map(it => [summary(it.sender), summary(it.receiver)])
    == ["Elks gives [B1], pays $30 and drops []", "Rams gives [C1], pays $0 and drops []"]

  expect refusal_of(() => league.bid_on("Cy", "X", 131)) == "You only have $130 left."
  league.bid_on("Cy", "X", 130)
  league.close("Ann")
  expect league.holdings("Cy") == "B1 C2 C3 C4 C5 C6 X $0"
}

test "a receiver drops just enough, and nobody gets that athlete until the next week" {
  var league = Timeline.in_week_one(roster_limit: 6, has_computer: true)
  shown = league.offer("Bo", "Cy", swap("B1 B2", "C1"))
  for drops in ["", "C2 C3"] {
    expect refusal_of(() => league.accept("Cy", shown, drops))
      == "To stay within the roster limit, drop exactly 1 of your athletes."
  }

  expect refusal_of(() => league.accept("Cy", shown, "C1"))
    == "C1 is being traded, so drop someone else."
  expect refusal_of(() => league.accept("Cy", shown, "B2")) == "B2 isn't on your roster."
  league.accept("Cy", shown, "C2")
  expect league.holdings("Bo") == "B3 B4 B5 B6 C1 $100"
  expect league.holdings("Cy") == "B1 B2 C3 C4 C5 C6 $100"
  expect summary(league.trade_log("Ann")[0].receiver) == "Rams gives [C1], pays $0 and drops [C2]"

  expect refusal_of(() => league.bid_on("Ann", "C2", 5, "A1"))
    == "C2 was dropped in a trade, and can't be claimed until next week."
  expect league.free_agents().map(it => it.name) == ["X", "Y", "Z"]

  // But for the hold, the computer team would bid on C2.
  var season = league.season(), rng = random.new(1)
  season.ledger.end_holds()
  wanted = computer.bids("Tin", season.ledger, season.athletes, edit rng)
  expect wanted.map(bid => bid.athlete) == [id_of("C2")]
  league.close("Ann")
  expect league.report("Tin").claims.size == 0
  league.bid_on("Ann", "C2", 5, "A1")
}

test "an offer is checked again when it's accepted, and a refusal leaves it open" {
  var league = Timeline.in_week_one()
  shown = league.offer("Bo", "Cy", swap("B1", "C1 C2 C3", drops: "B2"))
  for (there, back, reason) in [
    (swap("B1", "A1"), swap("A1", "B1"), "B1 doesn't play for Elks."),
    (swap("B2", "A2"), swap("A2", "B2"), "B2 doesn't play for Elks."),
  ] {
    league.trade("Bo", "Ann", there)
    expect refusal_of(() => league.accept("Cy", shown)) == reason
    league.trade("Bo", "Ann", back)
  }

  league.accept("Cy", shown)
  expect league.holdings("Bo") == "B3 B4 B5 B6 C1 C2 C3 $100"
  expect summary(league.trade_log("Ann")[0].sender) == "Elks gives [B1], pays $0 and drops [B2]"
}

test "of two offers of the same swap, one is accepted, and the other waits but marks nobody" {
  var league = Timeline.in_week_one()
  from_bo = league.offer("Bo", "Cy", swap("B1", "C1"))
  from_cy = league.offer("Cy", "Bo", swap("C1", "B1"))
  league.accept("Cy", from_bo)
  expect league.tray("Bo").waiting.map(it => it.shown) == [from_cy]
  expect ["Bo", "Cy"].all(who => league.desk(who).marks == Marks {})
  expect refusal_of(() => league.accept("Bo", from_cy)) == "C1 doesn't play for Rams."
  league.decline("Bo", from_cy)
  expect league.trade_log("Ann").size == 1
}

test "a sender's drops have to be just enough when the offer is accepted, too" {
  var league = Timeline.in_week_one()
  shown = league.offer("Bo", "Cy", swap("B1", "C1 C2 C3", drops: "B2"))
  league.trade("Bo", "Ann", if each(true, false) { swap("B6", "") } else { swap("", "A6") })
  expect refusal_of(() => league.accept("Cy", shown))
    == "Elks would now have to drop a different number of athletes, so ask for a new offer."
}

test "an offer isn't accepted from an old screen, at the deadline or in the next week" {
  var league = Timeline.with_deadline()
  (dear, cheap) = (swap("B1", "C1", pays: 30), swap("B1", "C1", pays: 3))
  opened = league.offer("Bo", "Cy", dear)
  league.withdraw_offer("Bo", "Cy")
  second = league.offer("Bo", "Cy", cheap)
  for stale in [opened, ShownOffer { ..second, terms: dear }] {
    expect refusal_of(() => league.accept("Cy", stale))
      == "That offer has ended, and another has been made since."
  }

  league.decline("Cy", second)
  expect league.tray("Bo").sent[0].status is :declined
  expect refusal_of(() => league.accept("Cy", second)) == "That offer has already been declined."

  league.now = in_march("05T19:59")
  last = league.offer("Bo", "Cy", cheap)
  league.now = in_march("05T20:00")
  too_late = "The deadline has passed, so trading is over for this week."
  expect refusal_of(() => league.accept("Cy", last)) == too_late
  expect refusal_of(() => { _ = league.offer("Bo", "Ann", swap("B1", "A1")) }) == too_late

  league.close("Ann")
  expect refusal_of(() => league.accept("Cy", last)) == "Week 1 has already closed."
  moved_on = ShownOffer { ..last, partner: Partner { ..last.partner, week: 2 } }
  expect refusal_of(() => league.accept("Cy", moved_on)) == "That offer's week has closed."
  expect league.trade_log("Ann") == []
}

test "a team completes five trades a week, whoever offers them" {
  var league = Timeline.in_week_one()
  from_bo = league.offer("Bo", "Ann", swap("B6", "A6"))
  to_bo = league.offer("Ann", "Bo", swap("A6", "B6"))
  for i in 1..=3 { league.trade("Bo", "Cy", swap("B{i}", "C{i}")) }
  for i in 4..=5 { league.trade("Cy", "Bo", swap("C{i}", "B{i}")) }
  expect ["Ann", "Bo"].map(who => league.tray(who).trades_left) == [5, 0]

  own = "You've already completed 5 trades this week."
  theirs = "Elks has already completed 5 trades this week."
  expect refusal_of(() => league.accept("Bo", to_bo)) == own
  expect refusal_of(() => league.accept("Ann", from_bo)) == theirs
  league.decline("Bo", to_bo)
  league.decline("Ann", from_bo)
  expect refusal_of(() => league.trade("Bo", "Ann", swap("B6", "A6"))) == own
  expect refusal_of(() => league.trade("Ann", "Bo", swap("A6", "B6"))) == theirs

  league.close("Ann")
  league.trade("Bo", "Ann", swap("B6", "A6"))
  expect league.trade_log("Cy").map(it => (it.week, it.number))[..3] == [(2, 1), (1, 5), (1, 4)]
}

test "an athlete scores for their new team from this week's games, and earlier points stay" {
  var league = Timeline.in_week_one()
  league.close("Ann")
  league.trade("Bo", "Cy", swap("B2", "C2"))
  league.close("Ann")

  pool = league.season().athletes
  standings = seasons.standings(backend.fake_user("Ann"), league.db, "L")
  bo = standings.first_where(it => it.team.id == "Bo") else panic("Elks has no standing")
  kept = ["B1", "B3", "B4", "B5", "B6"].sum(name => pool[id_of(name)].scores.sum())
  expect bo.points == kept + pool[id_of("B2")].scores[0] + pool[id_of("C2")].scores[1]
  expect league.season().ledger.priority == ["Ann", "Bo", "Cy"]
}

// ## Races and crashes

test "of two offers that can't both be paid and are accepted at once, just one happens"
    with scenarios {
  set_time_limit(120s)
  play(() => {
    Cast { id, ann, bo, cy } = in_week_one()
    (receivers, own) = ([ann, cy], copy desk_of(bo, id).roster)
    shown = List.filled_by(2, i => {
      gets = [desk_of(receivers[i], id).roster[0].id]
      make_offer(bo, receivers[i], id, Terms { gives: [own[i].id], gets, pays: 60 })
    })

    replies = simulate(only: [], () => tasks.map_index(2, i => {
      receivers[i].post_call(Server.offers.accept(shown[i], []))
    }))

    expect replies.count(reply => reply.status() == 200) == 1 and desk_of(bo, id).left == 40
    for i, reply in replies {
      is_done = reply.status() == 200
      expect is_done or reply.contains("Elks has only $40 left.")
      expect desk_of(receivers[i], id).left == (if is_done { 160 } else { 100 })
      expect desk_of(receivers[i], id).roster.has(own[i]) == is_done
    }
  })
}

test "an acceptance that races with its repeat, a withdrawal and the close happens once or not at all"
    with scenarios {
  set_time_limit(120s)
  play(() => {
    Cast { id, ann, bo, cy } = in_week_one()
    shown = make_offer(bo, cy, id, Terms { gets: [desk_of(cy, id).roster[0].id], pays: 30 })
    sent = copy bo.send(Server.trades.tray(id)).sent[0].shown
    replies = simulate(only: [], () => tasks.map_index(4, i => match i {
      0 => bo.post_call(Server.offers.withdraw(sent))
      1 => ann.post_call(Server.weeks.close(id, 1, none))
      else => cy.post_call(Server.offers.accept(shown, []))
    }))

    accepted = replies[2..].count(reply => reply.status() == 200)
    expect accepted <= (if replies[0].status() == 200 { 0 } else { 1 })
      and replies[1].status() == 200
    expect (desk_of(bo, id).left, desk_of(bo, id).roster.size)
      == (100 - 30 * accepted, 6 + accepted)
    expect ann.send(Server.trades.log(id)).size == accepted
  })
}

test "a trade happens whole and once, even if the server crashes or its disk fails" with scenarios {
  set_time_limit(120s)
  play(() => {
    Cast { id, bo, cy, .. } = in_week_one()
    shown = make_offer(bo, cy, id, Terms { gets: [desk_of(cy, id).roster[0].id], pays: 30 })
    same_call = cy.with_header("idempotency-key", "first-acceptance")
    _ = simulate(() => same_call.post_call(Server.offers.accept(shown, [])))
    same_call.send(Server.offers.accept(shown, []))
    kill()
    start([])
    expect [copy bo, copy cy].map(it => (desk_of(it, id).left, desk_of(it, id).roster.size))
      == [(70, 7), (130, 5)]
    expect bo.send(Server.trades.log(id)).size == 1
  })
}
