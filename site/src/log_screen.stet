// Every move and trade of the season.
import extra/data_table { DataTable }
import ../../share/isolation { isolated }
import ../../src/results { LoggedMove }
import ../../src/trades { ListedSide, LoggedTrade }
import ./athlete { AthleteLabel }
import ./league_layout { LeagueLayout }
import ./trade_terms { Goods }

view LogScreen(league_id: Text) at "/leagues/{league_id}/log" in LeagueLayout {
  live moves = await Server.results.log(league_id)
  live completed = await Server.trades.log(league_id)
  live columns = [
    data_table.column("athlete.name", "Signed"),
    data_table.column("team", "Team", filter: true),
    data_table.column("dropped", "Dropped"),
    data_table.column("week", "Week"),
    data_table.column("amount", "Price", cell_class: "card-top"),
  ]

  // The table's filter shows the teams' names too.
  live rows = @moves.map(move => LoggedMove { ..move, team: isolated(move.team) })
  live table = data_table.table(@rows, move => "{move.week}/{move.athlete.id}", @columns)

  <title>"Log of moves"</title>
  <hgroup>
    <h1>"Log of moves"</h1>
    <p>
      "{@moves.size.with_noun("move", "moves")} this season, for ${@moves.sum(move => move.amount)} in all."
    </p>
    if not @completed.is_empty() {
      <p><a href="#trades">"See {@completed.size.with_noun("trade", "trades")} below"</a></p>
    }
  </hgroup>
  <DataTable
    table={@table}
    label="Moves"
    empty="Winning claims are listed here when a week closes."
  >
    view cell(move, field) {
      match field {
        "athlete.name" => <AthleteLabel athlete={move.athlete}/>
        "amount" => {
          if move.won_tie { <span class="badge warning">"Won a tie"</span> }
          " ${move.amount}"
        }
        else => "{@table.cell_text(move, field)}"
      }
    }
  </DataTable>
  if not @completed.is_empty() { <TradeLog completed={@completed}/> }
}

view TradeLog(completed: List<LoggedTrade>) {
  live columns = [
    data_table.column("sender.team", "Offered by", cell_class: "wrap"),
    data_table.column("receiver.team", "Accepted by", cell_class: "wrap"),
    data_table.column("week", "Week"),
  ]
  live table = data_table.table(completed, trade => "{trade.week}/{trade.number}", @columns)

  <section id="trades" class="trade-log">
    <h2>"Trades"</h2>
    <data_table.Table table={@table} label="Trades">
      view cell(trade, field) {
        match field {
          "sender.team" => <LoggedSide side={trade.sender}/>
          "receiver.team" => <LoggedSide side={trade.receiver}/>
          else => "{@table.cell_text(trade, field)}"
        }
      }
    </data_table.Table>
    <data_table.Footer table={@table}/>
  </section>
}

view LoggedSide(side: ListedSide) {
  <div class="logged-side">
    <span>"{isolated(side.team)} gave"</span>
    <Goods athletes={side.gives} dollars={side.pays}/>
    if not side.drops.is_empty() {
      <span>"and dropped"</span>
      <Goods athletes={side.drops}/>
    }
  </div>
}
