// When a league has waited too long for its commissioner to close a week.
import ./access { Manager }
import ./league { Season }
import ./state { State }

const wait_after_deadline = 72h
const wait_without_deadline = 336h

// `season` is the manager's, and has an open week. Each new commissioner gets the whole wait.
pub fn is_overdue(db: State, manager: Manager, season: Season, now: Moment) -> Bool {
  began = (season.deadline else opened_at(db, manager.league_id, season)) else return false
  wait = if season.deadline is none { wait_without_deadline } else { wait_after_deadline }
  now - max(began, manager.league.changed_hands_at else began) >= wait
}

// Returns none if there's no record of it.
fn opened_at(db: State, league_id: Str, season: Season) -> Moment? {
  if season.week <= 1 { return season.started_at }
  db.weeks.get((league_id, season.week - 1))?.closed_at
}
