import calls { CallError }
import tasks
import test_tabs { css }
import server/scenarios { becomes_true, move_clock, wait }
import ./commissioner
import ./kit/accounts { joined, signed_in }
import ./kit/common { in_march }
import ./kit/scene {
  Cast, best_free_agents, bid_on, close_week, desk_of, in_preseason, in_week_one, set_deadline,
  standing_of, start_season,
}
import ./kit/timeline { Timeline }
import ./leagues
import ./main { play }
import ./people
import ./weeks

fn is_overdue_from(league: Timeline, at: Moment) -> Bool {
  var later = copy league
  later.now = at - 1ms
  was_early = ["Ann", "Bo", "Cy"].any(who => later.desk(who).is_overdue)
  later.now = at
  not was_early and ["Ann", "Bo", "Cy"].all(who => later.desk(who).is_overdue)
}

test "a week is overdue from 72 hours after its deadline" {
  var league = Timeline.with_deadline()
  expect is_overdue_from(league, in_march("08T20:00"))
  league.set_deadline("Ann", in_march("25T20:00"))
  expect is_overdue_from(league, in_march("28T20:00"))
}

test "with no deadline, a week is overdue from 336 hours after it opened" {
  var league = Timeline.in_week_one()
  expect is_overdue_from(league, in_march("15T09:00"))
  league.now = in_march("01T10:00")
  league.close("Ann")
  expect is_overdue_from(league, in_march("15T10:00"))
  league.now = in_march("04T10:00")
  league.close("Ann")
  expect is_overdue_from(league, in_march("18T10:00"))
}

test "handing over restarts a wait that has begun, but doesn't shorten one that hasn't" {
  var league = Timeline.with_deadline()
  league.now = in_march("04T12:00")
  league.hand_over("Ann", "Bo")
  expect is_overdue_from(league, in_march("08T20:00"))
  league.now = in_march("06T12:00")
  league.hand_over("Bo", "Cy")
  expect is_overdue_from(league, in_march("09T12:00"))

  league = Timeline.in_week_one()
  league.now = in_march("04T12:00")
  league.hand_over("Ann", "Bo")
  expect is_overdue_from(league, in_march("18T12:00"))
}

test "a commissioner gains no time by handing the job to themselves" {
  var league = Timeline.with_deadline()
  league.now = in_march("08T19:00")
  league.hand_over("Ann", "Ann")
  expect is_overdue_from(league, in_march("08T20:00"))
}

// The league as an older release would have saved it.
fn with_no_start(take league: Timeline) -> Timeline {
  _ = league.db.seasons.update("L", season => { season.started_at = none })
  league
}

test "a saved week with no record of its opening is only overdue if it has a deadline" {
  var league = with_no_start(Timeline.in_week_one())
  league.hand_over("Ann", "Bo")
  league.now += 10_000h
  expect not league.desk("Cy").is_overdue
  expect is_overdue_from(with_no_start(Timeline.with_deadline()), in_march("08T20:00"))
}

test "a saved week that isn't the first opened when the one before it closed" {
  var league = Timeline.in_week_one()
  league.now = in_march("01T10:00")
  league.close("Ann")
  expect is_overdue_from(with_no_start(league), in_march("15T10:00"))
}

const is_not_overdue = "Week 1 isn't overdue, so you can't take over."

test "a manager takes over an overdue week, and the old commissioner keeps her claim" {
  var league = Timeline.with_deadline()
  league.bid_on("Ann", "X", 30)
  anns = copy league.desk("Ann").claims
  league.now = in_march("08T19:59")
  expect league.take_over("Bo", 1) fails CallError(e) and e.message == is_not_overdue
  league.now = in_march("08T20:00")
  expect league.take_over("Ann", 1) fails CallError(e)
    and e.message == "You're already the commissioner."
  league.take_over("Bo", 1)

  league.now = in_march("08T20:01")
  expect league.take_over(each("Ann", "Cy"), 1) fails CallError(e) and e.message == is_not_overdue
  expect league.close("Ann") fails CallError(e)
    and e.message == "Only the commissioner can do that."
  expect league.desk("Ann").claims == anns and league.desk("Bo").claims.is_empty()
  expect league.desk("Bo").week == 1 and league.desk("Bo").deadline == in_march("05T20:00")

  league.now = in_march("08T20:05")
  league.close("Bo")
  expect league.desk("Ann").left == 70 and league.desk("Ann").deadline == in_march("12T20:00")
}

test "a new commissioner who does nothing is replaced 72 hours later" {
  var league = Timeline.with_deadline()
  league.now = in_march("08T20:00")
  league.take_over("Bo", 1)
  league.now = in_march("11T19:59")
  expect league.take_over("Cy", 1) fails CallError(e) and e.message == is_not_overdue
  league.now = in_march("11T20:00")
  league.take_over("Cy", 1)
  league.now = in_march("11T20:05")
  league.close("Cy")
  expect league.desk("Cy").deadline == in_march("19T20:00")
}

test "with no deadline, a manager takes over 14 days after the week opened" {
  var league = Timeline.in_week_one()
  league.now = in_march("01T10:00")
  league.close("Ann")
  league.now = in_march("15T09:59")
  expect league.take_over("Bo", 2) fails CallError(e) and e.kind is :forbidden
  league.now = in_march("15T10:00")
  expect league.take_over("Di", 2) fails CallError(e) and e.kind is :not_found
  expect league.take_over("Bo", 1) fails CallError(e) and e.message == "Week 1 has already closed."
  league.take_over("Bo", 2)
  expect league.commissioner_id() == "Bo"
}

test "a first deadline gives the commissioner of an overdue week until 72 hours after it" {
  var league = Timeline.in_week_one()
  league.now = in_march("16T09:00")
  expect league.desk("Bo").is_overdue
  league.set_deadline("Ann", in_march("17T09:00"))
  league.now = each(in_march("16T09:00"), in_march("20T08:59"))
  expect league.take_over("Bo", 1) fails CallError(e) and e.message == is_not_overdue
  league.now = in_march("20T09:00")
  league.take_over("Bo", 1)
}

test "nobody takes over before the season or after it, and a stranger never does" with scenarios {
  play(() => {
    Cast { id, ann, bo, .. } = in_preseason()
    move_clock(337h)
    expect bo.send(Server.commissioner.take_over(id, 1)) fails e
      and e.message == "The season hasn't started yet."

    start_season(ann, id)
    move_clock(337h)
    expect desk_of(bo, id).is_overdue
    for stranger in [joined("Di"), signed_in("admin")] {
      expect stranger.send(Server.commissioner.take_over(id, 1)) fails e and e.kind is :not_found
    }

    for _ in 1..=14 { close_week(ann, id) }
    move_clock(337h)

    // Bo's session has run out by now.
    expect signed_in("Bo").send(Server.commissioner.take_over(id, each(14, 15))) fails e
      and e.message == "The season is over."
  })
}

test "of two takeovers and a closing that race, just one is saved" with scenarios {
  set_time_limit(120s)
  play(() => {
    Cast { id, ann, bo, cy } = in_week_one()
    move_clock(337h)
    callers = [ann, bo, cy]
    replies = simulate(only: [], () => tasks.map_index(3, i => {
      if i == 0 { return callers[i].post_call(Server.weeks.close(id, 1, none)) }
      callers[i].post_call(Server.commissioner.take_over(id, 1))
    }))

    expect replies.count(reply => reply.status() == 200) == 1
    for i, caller in callers {
      expect caller.send(Server.leagues.overview(id)).is_commissioner
        == (replies[i].status() == 200)
      expect desk_of(caller, id).week == (if replies[0].status() == 200 { 2 } else { 1 })
    }
  })
}

test "the league is told that a week is overdue, and a manager takes over and closes it"
    with scenarios, test_tabs {
  play(() => {
    Cast { id, ann, bo, .. } = in_week_one()
    set_deadline(ann, id, in_march("05T20:00"))
    bid_on(ann, id, best_free_agents(ann, id)[0], 30)
    move_clock(in_march("08T19:59") - Clock.now())
    (anns, bos) = (ann.open_tab("/leagues/{id}"), bo.open_tab("/leagues/{id}"))
    expect bos.count(css(".overdue")) == 0 and not bos.is_visible("Take over")

    wait(1m)
    expect becomes_true(5s, () => bos.has_text(css(".overdue"), "Week 1 is overdue."))
    expect becomes_true(5s, () => anns.has_text(css(".overdue"), "any other manager can take over"))
    expect not anns.is_visible("Take over")
    bos.click("Take over")
    bos.click("Cancel")
    expect ann.send(Server.leagues.overview(id)).is_commissioner
    bos.click("Take over")
    bos.click("Take the job")
    expect bos.count(css(".overdue")) == 0 and bos.count(css(".claim")) == 0
    expect becomes_true(5s, () => not anns.is_visible("Close week 1"))
    expect anns.texts(css(".claim .price")) == ["$30"]

    bos.click("Close week 1")
    bos.click("Settle the claims")
    expect desk_of(ann, id).left == 70 and desk_of(ann, id).deadline == in_march("12T20:00")
  })
}

test "a manager who confirms after another has taken over is told why they can't"
    with scenarios, test_tabs {
  play(() => {
    Cast { id, bo, cy, .. } = in_week_one()
    move_clock(337h)
    tab = cy.open_tab("/leagues/{id}")
    tab.click("Take over")
    bo.send(Server.commissioner.take_over(id, 1))
    wait(1m)
    tab.click("Take the job")
    expect tab.has_text(css("dialog"), is_not_overdue) and tab.count(css(".overdue")) == 0
    expect bo.send(Server.leagues.overview(id)).is_commissioner
  })
}

test "a commissioner whose account has been disabled can be replaced" with scenarios {
  play(() => {
    Cast { id, ann, bo, .. } = in_week_one()
    signed_in("admin").send(Server.people.set_disabled(standing_of(ann, id).team.id, true))
    move_clock(337h)
    bo.send(Server.commissioner.take_over(id, 1))
    close_week(bo, id)
    expect desk_of(bo, id).week == 2
  })
}
