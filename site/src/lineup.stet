// Warns a manager who is about to leave a hole in their lineup.
import locale
import ../../share/position { Position }
import ../../src/profiles { Profile }

// Returns none unless the change takes a position below its starters, or further below.
pub fn warning(roster: [Profile], leaving: [Int], arriving: [Profile]) -> Text? {
  later = roster.filter(athlete => not leaving.has(athlete.id)) + arriving
  holes = Position.all.filter_map(position => {
    count = later.count(athlete => athlete.position == position)
    had = roster.count(athlete => athlete.position == position)
    if count >= min(had, position.starters) { return none }
    if count == 0 { "no {position.label}" } else { "only {count} {position.label}" }
  })

  if holes.is_empty() { none } else { "This would leave you with {locale.list(holes)}." }
}

pub fn claim_warning(roster: [Profile], athlete: Profile, drop: Int?) -> Text? {
  warning(roster, [try drop], [athlete])
}
