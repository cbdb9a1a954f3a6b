// The table of points, and how the season ended.
import locale
import extra/data_table
import ../../share/isolation { isolated }
import ../../src/seasons { Standing }

pub view StandingsTable(standings: List<Standing>) {
  live columns = [
    data_table.column("team.name", "Team"),
    data_table.column("team.manager", "Manager", cell_class: "wide-only"),
    data_table.column("priority", "Priority"),
    data_table.column("left", "Allowance left"),
    data_table.column("latest_points", "Last week"),
    data_table.column("points", "Points", cell_class: "card-top"),
  ]
  live table = data_table.table(standings, standing => standing.team.id, @columns)

  <data_table.Table table={@table} label="Standings" class="standings">
    view cell(standing, field) {
      match field {
        "team.name" => {
          <span class="place muted">"{standing.place}"</span>" "
          <strong class.my-team={standing.team.is_mine}>{isolated(standing.team.name)}</strong>
        }
        "team.manager" => "{isolated(standing.team.manager)}"
        "left" => "${standing.left}"
        "points" => <strong>{standing.points.with_commas()}</strong>
        else => "{@table.cell_text(standing, field)}"
      }
    }
  </data_table.Table>
}

pub view FinalStandings(standings: List<Standing>) {
  live champions = standings.filter(it => it.place == 1).map(it => isolated(it.team.name))

  <div class="scoreboard dark">
    <hgroup>
      <h1>"Champions: {locale.list(@champions)}"</h1>
      <p>"The season is over. Its results and its log stay here for the league to read."</p>
    </hgroup>
  </div>
  <StandingsTable standings={standings}/>
}
