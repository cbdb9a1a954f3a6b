// An athlete as the page shows them.
import fields
import ../share/position { Position }
import ./league { Season }

pub data Profile {
  key id: Int,
  name: Text,
  position: Position,
  club: Text,
  projection: Int,
  last_score: Int?,
  season_points: Int,
}

pub Profile is fields.Fields

pub fn profile(season: Season, id: Int) -> Profile {
  athlete = season.athletes[id]
  Profile {
    id,
    name: athlete.name,
    position: athlete.position,
    club: athlete.club,
    projection: athlete.projection,
    last_score: athlete.last_score(),
    season_points: athlete.scores.sum(),
  }
}

pub fn roster(season: Season, team_id: Str) -> List<Profile> {
  owned = season.ledger.roster(team_id).map(id => profile(season, id))
  owned.sorted_by(athlete => (Int(athlete.position), -athlete.projection, athlete.id))
}
