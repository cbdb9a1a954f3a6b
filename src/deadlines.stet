// A week may have a deadline, at which its claims lock. It's still the commissioner who closes it.
import calls { Seen }
import server/backend { Tx, User }
import ./access
import ./state { State }

const one_day = 24h
const one_week = one_day * 7

// None removes the deadline.
export mutation set(
  user: User,
  edit db: State,
  edit tx: Tx,
  league_id: Text,
  week: Int,
  seen: Seen<Moment?>,
  deadline: Moment?,
) {
  var season = access.commissioner(db, user, league_id).open_week(week)
  seen.check_unchanged(season.deadline)
  if deadline is some(at) {
    if at <= tx.now { fail calls.invalid("That time has already passed.") }
    if at > tx.now + one_day * 365 { fail calls.invalid("Choose a time within the next year.") }
  }

  season.deadline = deadline
  db.seasons.put(league_id, season)
}

// A deadline repeats weekly. If a week is closed late, the next still gets at least a day.
pub fn following(deadline: Moment, now: Moment) -> Moment {
  var next = deadline + one_week
  while next < now + one_day { next += one_week }
  next
}
