// Every move of the season.
import extra/data_table { DataTable }
import ../../src/results
import ./athlete { AthleteLabel }
import ./league_layout { LeagueLayout }

view LogScreen(league_id: Text) at "/leagues/{league_id}/log" in LeagueLayout {
  live moves = await Server.results.log(league_id)
  live columns = [
    data_table.column("athlete.name", "Signed"),
    data_table.column("team", "Team", filter: true),
    data_table.column("dropped", "Dropped"),
    data_table.column("week", "Week"),
    data_table.column("amount", "Price", cell_class: "card-top"),
  ]
  live table = data_table.table(@moves, move => "{move.week}/{move.athlete.id}", @columns)

  <title>"Log of moves"</title>
  <hgroup>
    <h1>"Log of moves"</h1>
    <p>
      "{@moves.size.with_noun("move", "moves")} this season, for ${@moves.sum(move => move.amount)} in all."
    </p>
  </hgroup>
  <DataTable
    table={@table}
    label="Moves"
    empty="Winning claims are listed here when a week closes."
  >
    view cell(move, field) {
      match field {
        "athlete.name" => <AthleteLabel athlete={move.athlete}/>
        "amount" => {
          if move.won_tie { <span class="badge warning">"Won a tie"</span> }
          " ${move.amount}"
        }
        else => "{@table.cell_text(move, field)}"
      }
    }
  </DataTable>
}
