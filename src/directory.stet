// Looks up what a league's teams and athletes are called, by their ids.
import ./league { Season }
import ./state { State }

pub type Directory { teams: Map<Text, Text>, athletes: List<Text> }

pub fn Directory.new(db: State, league_id: Str, season: Season) -> Directory {
  teams = db.teams.all().under(league_id).to_list()
  Directory {
    teams: Map.of(teams, ((key, team)) => (key.1, Text(team.name))),
    athletes: season.athletes.map(athlete => athlete.name),
  }
}

// It's as it was saved, so pass it through `isolated` to put it in a sentence.
pub fn Directory.team(self, id: Str) -> Text {
  @teams.get(id) else panic("no team leaves during a season")
}

pub fn Directory.athlete(self, id: Int) -> Str { @athletes[id] }
