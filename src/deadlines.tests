import calls { CallError }
import test_tabs { css }
import server/scenarios { becomes_true, wait }
import ./bids
import ./kit/common { in_march }
import ./kit/scene {
  Cast, best_free_agents, bid_on, close_week, desk_of, in_week_one, set_deadline,
}
import ./kit/timeline { Timeline }
import ./main { play }

test "the next deadline is a week on, unless that leaves less than a day" {
  deadline = in_march("03T20:00")
  expect following(deadline, in_march(each("01T10:00", "03T20:00", "09T20:00")))
    == in_march("10T20:00")
  expect following(deadline, in_march(each("09T20:01", "12T08:00"))) == in_march("17T20:00")
}

test "a week closes at its deadline, and not a second before" {
  var league = Timeline.with_deadline()
  league.bid_on("Ann", "X", 0)
  league.now = in_march("05T20:00") - 1s
  expect league.close("Ann") fails CallError(e)
    and e.message == "Week 1 can't be closed before its deadline."
  expect league.desk("Ann").week == 1 and league.desk("Ann").claims.size == 1

  league.now = in_march("05T20:00")
  league.close("Ann")
  expect league.desk("Ann").roster.any(athlete => athlete.name == "X")
  expect league.desk("Ann").deadline == in_march("12T20:00")
  expect league.close("Ann") fails CallError(e)
    and e.message == "Week 2 can't be closed before its deadline."
}

test "the commissioner is told when the week can be closed, and then can"
    with scenarios, test_tabs {
  play(() => {
    Cast { id, ann, bo, .. } = in_week_one()
    set_deadline(ann, id, in_march("01T09:02"))
    tab = ann.open_tab("/leagues/{id}")
    expect tab.has_text(css(".closing-time"), "You can close the week from Mar 1, 2027, 9:02")
    expect tab.is_disabled("Close week 1")
    expect bo.open_tab("/leagues/{id}").count(css(".closing-time")) == 0

    wait(2m)
    expect becomes_true(5s, () => tab.count(css(".closing-time")) == 0)
    tab.click("Close week 1")
    tab.click("Settle the claims")
    tab.click("Claims")
    expect tab.has_text(css(".closing-time"), "from Mar 8, 2027, 9:02")
    expect tab.is_disabled("Close week 2")
  })
}

test "claims lock at the deadline, and those placed in time are settled" with scenarios, test_tabs {
  play(() => {
    Cast { id, ann, bo, .. } = in_week_one()
    (office, free) = (ann.open_tab("/leagues/{id}"), best_free_agents(bo, id))
    office.click("Set a deadline")
    office.type("Day", "2027-03-01")
    office.type("Time", "08:00")
    office.click("Save deadline")
    expect office.is_visible("That time has already passed.")
    office.type("Time", "09:02")
    office.click("Save deadline")
    expect office.has_text(css(".deadline"), "on Mar 1, 2027, 9:02")
    expect office.is_disabled("Close week 1")
    office.close()

    bid_on(bo, id, free[0], 10)
    (tab, placed) = (bo.open_tab("/leagues/{id}"), copy desk_of(bo, id).claims[0])
    wait(2m)
    expect becomes_true(5s, () => tab.has_text(css(".deadline"), "Claims are locked"))
    expect tab.is_disabled("Bid on {free[1].name}")
      and tab.is_disabled("Withdraw your claim for {free[0].name}")
    expect bid_on(bo, id, free[1], 5) fails e and e.message.contains("deadline has passed")
    expect bo.send(Server.bids.withdraw(placed.target, Seen.of(placed.offer))) fails e
      and e.message.contains("deadline has passed")

    close_week(ann, id)
    expect desk_of(bo, id).left == 90 and desk_of(bo, id).deadline == in_march("08T09:02")
    bid_on(ann, id, free[1], 5)
  })
}

test "only the commissioner changes a deadline, and not even they reopen the week" with scenarios {
  play(() => {
    Cast { id, ann, bo, .. } = in_week_one()
    expect set_deadline(ann, id, in_march("01T09:02") + one_day * 365) fails e
      and e.message == "Choose a time within the next year."
    set_deadline(ann, id, in_march("01T09:02"))
    expect set_deadline(bo, id, in_march("02T20:00")) fails e and e.kind is :forbidden
    wait(3m)
    expect set_deadline(bo, id, none) fails e and e.kind is :forbidden
    expect set_deadline(ann, id, none) fails e and e.message == is_final
    expect desk_of(bo, id).is_locked
  })
}

const is_final = "The deadline has passed, so it's final."
const is_too_soon = "A deadline can only be brought forward to at least 24 hours from now."

test "a deadline that has passed is final" {
  var league = Timeline.with_deadline()
  league.bid_on("Bo", "X", 40)
  league.now = in_march("05T20:00")
  expect league.set_deadline("Ann", in_march("07T20:00")) fails CallError(e)
    and e.message == is_final
  expect league.set_deadline("Ann", none) fails CallError(e) and e.message == is_final
  expect league.bid_on("Ann", "X", 41) fails CallError(e)
    and e.message == "The deadline has passed, so claims are locked."
  league.close("Ann")
  expect league.desk("Bo").left == 60 and league.desk("Ann").left == 100
}

test "a deadline can be put off, but not removed, or brought forward to within a day" {
  var league = Timeline.with_deadline()
  expect league.set_deadline("Ann", none) fails CallError(e)
    and e.message == "A deadline can't be removed."
  expect league.set_deadline("Ann", in_march("02T08:59")) fails CallError(e)
    and e.message == is_too_soon
  league.set_deadline("Ann", in_march("02T09:00"))

  league.now = in_march("02T08:50")
  league.set_deadline("Ann", in_march("02T10:00"))
  expect league.set_deadline("Ann", in_march("02T09:30")) fails CallError(e)
    and e.message == is_too_soon
  expect league.desk("Bo").deadline == in_march("02T10:00")

  in_a_year = league.now + one_day * 365
  expect league.set_deadline("Ann", in_a_year + 1ms) fails CallError(e)
    and e.message == "Choose a time within the next year."
  league.set_deadline("Ann", in_a_year)
}

test "the commissioner is warned about a first deadline, and can't move one that has passed"
    with scenarios, test_tabs {
  play(() => {
    Cast { id, ann, bo, .. } = in_week_one()
    tab = ann.open_tab("/leagues/{id}")
    tab.click("Set a deadline")
    expect tab.has_text(
      css("dialog .alert"),
      "can't be removed, and no week will close before its deadline",
    )
    tab.type("Day", "2027-03-01")
    tab.type("Time", "09:03")
    tab.click("Save deadline")

    tab.click("Move the deadline")
    expect tab.count(css("dialog .alert")) == 0
    expect tab.texts(css("dialog form button")) == ["Cancel", "Save deadline"]
    tab.type("Day", "2027-03-01")
    tab.type("Time", "09:02")
    tab.click("Save deadline")
    expect tab.is_visible(is_too_soon)

    tab.type("Day", "2027-03-07")
    wait(4m)
    tab.click("Save deadline")
    expect tab.is_visible(is_final) and desk_of(bo, id).deadline == in_march("01T09:03")
    tab.click("Cancel")
    expect not tab.is_visible("Move the deadline")
  })
}

test "a deadline isn't changed from a screen that's behind" with scenarios {
  play(() => {
    Cast { id, ann, .. } = in_week_one()
    stale = Seen.of(desk_of(ann, id).deadline)
    set_deadline(ann, id, in_march("03T20:00"))
    expect ann.send(Server.deadlines.set(id, 1, stale, in_march("02T20:00"))) fails e
      and e.code == "changed_elsewhere"
    expect desk_of(ann, id).deadline == in_march("03T20:00")
  })
}

test "a deadline that's being typed as the week closes doesn't lock the next"
    with scenarios, test_tabs {
  play(() => {
    Cast { id, ann, bo, .. } = in_week_one()
    tab = ann.open_tab("/leagues/{id}")
    tab.click("Set a deadline")
    tab.type("Day", "2027-03-01")
    tab.type("Time", "10:00")
    close_week(ann, id)
    wait(5s)
    tab.click("Save deadline")
    expect desk_of(bo, id).deadline is none and tab.is_visible("Week 1 has already closed.")
  })
}

test "a week that has been given a deadline isn't closed from a dialog that was already open"
    with scenarios, test_tabs {
  play(() => {
    Cast { id, ann, bo, .. } = in_week_one()
    tab = ann.open_tab("/leagues/{id}")
    tab.click("Close week 1")
    set_deadline(ann, id, in_march("03T20:00"))
    wait(5s)
    tab.click("Settle the claims")
    expect desk_of(bo, id).week == 1 and tab.has_text(css("body"), "The deadline has changed")
    expect tab.is_disabled("Close week 1")
  })
}

// Each way to save from one of the desk's dialogs.
table Decision  | button: Str         | rests_on_deadline: Bool {
  place_claim   | "Place claim"       | false
  change_claim  | "Save claim"        | false
  move_deadline | "Save deadline"     | true
  close         | "Settle the claims" | true
}

type Meanwhile = nothing_happens | week_closes | deadline_moves

test "a dialog saves just when what it was opened on still stands" with scenarios, test_tabs {
  set_time_limit(120s)
  (decision, meanwhile) = (each(Decision.all), each(Meanwhile.all))
  has_deadline = each(true, false)

  // The button only works once a deadline has passed, and then that can't be moved.
  is_locked = has_deadline and decision is :close
  play(() => {
    Cast { id, ann, .. } = in_week_one()
    free = best_free_agents(ann, id)
    bid_on(ann, id, free[0], 5, desk_of(ann, id).roster[0])
    if has_deadline { set_deadline(ann, id, in_march("01T09:02")) }
    if is_locked { wait(2m) }
    tab = ann.open_tab("/leagues/{id}")
    match decision {
      :place_claim | :change_claim => {
        tab.click("Bid on {free[if decision is :change_claim { 0 } else { 1 }].name}")
        tab.type("Your bid", "9")
      }
      :move_deadline => {
        tab.click(if has_deadline { "Move the deadline" } else { "Set a deadline" })
        tab.type("Day", "2027-03-01")
        tab.type("Time", "10:00")
      }
      :close => tab.click("Close week 1")
    }

    match meanwhile {
      :nothing_happens => {}
      :week_closes => {
        wait(2m)
        close_week(ann, id)
      }
      :deadline_moves if is_locked => {
        expect set_deadline(ann, id, in_march("03T20:00")) fails e and e.message == is_final
      }
      :deadline_moves => set_deadline(ann, id, in_march("03T20:00"))
    }

    wait(5s)
    earlier = desk_of(ann, id)
    tab.click(decision.button)
    is_behind = meanwhile is :week_closes
      or (meanwhile is :deadline_moves and decision.rests_on_deadline and not is_locked)
    expect (desk_of(ann, id) == earlier) == is_behind
  })
}
