// The table of athletes whom nobody owns.
import extra/data_table
import ../../share/position { Position }
import ../../src/market { Desk }
import ../../src/profiles { Profile }
import ./athlete { AthleteLabel }

pub view FreeAgents(athletes: List<Profile>, desk: Desk, on.choose: Profile) {
  var wanted: Position? = none
  live shown = athletes.filter(athlete => @wanted is none or athlete.position == @wanted)
  live columns = [
    data_table.column("name", "Athlete", cell_class: "wrap", also_shows: ["club"]),
    data_table.column("last_score", "Last", hidden: desk.week == 1, searchable: false),
    data_table.column("projection", "Proj.", searchable: false),
    data_table.actions_column("Your bid", width: 64),
  ]
  live table =
    data_table.table(@shown, athlete => "{athlete.id}", @columns, default_sort: "-projection")

  <div class="stack free-agents">
    <div class="row">
      <h2>"Free agents"</h2>
      <div class="segmented end" role="group" aria-label="Position">
        <button aria-pressed={@wanted is none} on.click={@wanted = none}>"All"</button>
        for choice in Position.all {
          <button aria-pressed={@wanted == choice} on.click={@wanted = choice}>
            {choice.label}
          </button>
        }
      </div>
      <data_table.Search table={@table}/>
    </div>
    <data_table.Table
      table={@table}
      label="Free agents"
      cards={false}
      empty="Nobody is free at this position."
    >
      view cell(athlete, field) {
        match field {
          "name" => {
            <AthleteLabel athlete={athlete}/>
            <span class="muted wide-only">" · {athlete.club}"</span>
          }
          "actions" => <BidButton athlete={athlete} desk={desk} on.click={on.choose(athlete)}/>
          else => "{@table.cell_text(athlete, field)}"
        }
      }
    </data_table.Table>
    <data_table.Footer table={@table}/>
  </div>
}

view BidButton(athlete: Profile, desk: Desk, ...button) {
  live placed = desk.claims.first_where(it => it.athlete.id == athlete.id)

  <button
    disabled={desk.is_locked}
    class="small"
    class.primary={@placed is not none}
    aria-label="Bid on {athlete.name}"
    ...
  >
    if @placed is some(placed) { "${placed.offer.amount}" } else { "Bid" }
  </button>
}
