// A week may have a deadline, at which its claims lock. It's still the commissioner who closes it.
import calls { Seen }
import server/backend { Tx, User }
import ./access
import ./state { State }

const one_day = 24h
const one_week = one_day * 7

// None asks to remove the deadline, which is refused.
export mutation set(
  user: User,
  edit db: State,
  edit tx: Tx,
  league_id: Text,
  week: Int,
  seen: Seen<Moment?>,
  deadline: Moment?,
) {
  // A deadline is set just when the commissioner asks for an allowed one, from a screen that's up
  // to date. It's saved as it was chosen.
  claim succeeds
    == (is_run_as_seen(old db, user.id, league_id, week, seen)
      and is_allowed_move((old db).seasons.row(league_id)?.deadline, deadline, old tx.now))
  claim if succeeds { db.seasons.row(league_id)?.deadline == deadline }

  var season = access.commissioner(db, user, league_id).open_week(week)
  seen.check_unchanged(season.deadline)
  if season.is_locked(tx.now) {
    fail calls.invalid("The deadline has passed, so it's final.")
  }

  if deadline is some(at) {
    if at <= tx.now { fail calls.invalid("That time has already passed.") }
    if at > tx.now + one_day * 365 { fail calls.invalid("Choose a time within the next year.") }
    if season.deadline is some(current) and at < current and at < tx.now + one_day {
      fail calls.invalid("A deadline can only be brought forward to at least 24 hours from now.")
    }
  } else if season.deadline is not none {
    fail calls.invalid("A deadline can't be removed.")
  }

  season.deadline = deadline
  db.seasons.put(league_id, season)
}

// A deadline repeats weekly. If a week is closed late, the next still gets at least a day.
pub fn following(deadline: Moment, now: Moment) -> Moment {
  var next = deadline + one_week
  while next < now + one_day { next += one_week }
  next
}

// ## What the claims mean

spec fn is_run_as_seen(
  db: State,
  user_id: Str,
  league_id: Str,
  week: Int,
  seen: Seen<Moment?>,
) -> Bool {
  season = db.seasons.row(league_id) else return false
  seen.check_unchanged(season.deadline) catch _ { return false }
  db.leagues.row(league_id)?.commissioner_id == user_id
    and db.teams.row((league_id, user_id)) is not none
    and week == season.week
    and week <= season.last_week
}

spec fn is_allowed_move(saved: Moment?, chosen: Moment?, now: Moment) -> Bool {
  at = chosen else return saved is none
  now < at <= now + 8_760h
    and if saved is some(current) { now < current and (at >= current or at >= now + 24h) }
}
