import ./deadlines { in_march }
import ./timeline { Timeline, new_timeline, timeline_with_deadline }

fn is_overdue_from(league: Timeline, at: Moment) -> Bool {
  var later = copy league
  later.now = at - 1ms
  was_early = ["ann", "bo", "cy"].any(who => later.desk(who).is_overdue)
  later.now = at
  not was_early and ["ann", "bo", "cy"].all(who => later.desk(who).is_overdue)
}

test "a week is overdue from 72 hours after its deadline" {
  var league = timeline_with_deadline()
  expect is_overdue_from(league, in_march("08T20:00"))
  league.set_deadline("ann", in_march("25T20:00"))
  expect is_overdue_from(league, in_march("28T20:00"))
}

test "with no deadline, a week is overdue from 336 hours after it opened" {
  var league = new_timeline()
  expect is_overdue_from(league, in_march("15T09:00"))
  league.now = in_march("01T10:00")
  league.close("ann")
  expect is_overdue_from(league, in_march("15T10:00"))
  league.now = in_march("04T10:00")
  league.close("ann")
  expect is_overdue_from(league, in_march("18T10:00"))
}

test "handing over restarts a wait that has begun, but doesn't shorten one that hasn't" {
  var league = timeline_with_deadline()
  league.now = in_march("04T12:00")
  league.hand_over("ann", "bo")
  expect is_overdue_from(league, in_march("08T20:00"))
  league.now = in_march("06T12:00")
  league.hand_over("bo", "cy")
  expect is_overdue_from(league, in_march("09T12:00"))

  league = new_timeline()
  league.now = in_march("04T12:00")
  league.hand_over("ann", "bo")
  expect is_overdue_from(league, in_march("18T12:00"))
}

test "a commissioner gains no time by handing the job to themselves" {
  var league = timeline_with_deadline()
  league.now = in_march("08T19:00")
  league.hand_over("ann", "ann")
  expect is_overdue_from(league, in_march("08T20:00"))
}

// The league as an older release would have saved it.
fn with_no_start(take league: Timeline) -> Timeline {
  _ = league.db.seasons.update("L", season => { season.started_at = none })
  league
}

test "a saved week with no record of its opening is only overdue if it has a deadline" {
  var league = with_no_start(new_timeline())
  league.hand_over("ann", "bo")
  league.now += 10_000h
  expect not league.desk("cy").is_overdue
  expect is_overdue_from(with_no_start(timeline_with_deadline()), in_march("08T20:00"))
}

test "a saved week that isn't the first opened when the one before it closed" {
  var league = new_timeline()
  league.now = in_march("01T10:00")
  league.close("ann")
  expect is_overdue_from(with_no_start(league), in_march("15T10:00"))
}
