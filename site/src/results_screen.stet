// One closed week: how the user's claims ended, and the league's moves.
import locale
import widgets/tabs
import ../../share/isolation { isolated }
import ../../src/results { LoggedMove, Report, SettledClaim }
import ./athlete { AthleteLabel }
import ./league_layout { LeagueLayout }

view ResultsScreen(
  league_id: Text,
  edit week: Int? = none,
) at "/leagues/{league_id}/results" in LeagueLayout {
  live report = await Server.results.report(league_id, @week)

  <title>"Results"</title>
  if @report is some(report) {
    <hgroup>
      <h1>"Week {report.week} results"</h1>
      <p>"Closed {locale.date_time(report.closed_at)}"</p>
    </hgroup>
    <tabs.Tabs
      id="weeks"
      aria-label="Weeks"
      items={List.filled_by(report.latest_week, i => report.latest_week - i)}
      selected={report.week}
      on.select={@week = value}
    >
      view label(number) { "Week {number}" }
    </tabs.Tabs>
    <tabs.Panel id="weeks"><WeekReport report={report}/></tabs.Panel>
  } else {
    <h1>"Results"</h1>
    <p class="empty card">
      "When the commissioner closes the first week, you'll see here how each of your claims ended."
    </p>
  }
}

view WeekReport(report: Report) {
  <div class="columns report">
    <div class="card stack">
      <hgroup><h2>"Your claims"</h2><p>"Nobody else sees the ones that failed."</p></hgroup>
      if report.claims.is_empty() { <p class="empty">"You made no claims that week."</p> }
      <ul class="outcomes settled">
        for settled in report.claims key settled.athlete.id { <SettledRow settled={settled}/> }
      </ul>
    </div>
    <div class="card stack">
      <hgroup><h2>"Around the league"</h2><p>"In the order that they were awarded."</p></hgroup>
      if report.moves.is_empty() { <p class="empty">"Nobody made a move."</p> }
      <ol class="outcomes moves">
        for move in report.moves key move.athlete.id { <MoveRow move={move}/> }
      </ol>
    </div>
  </div>
}

view SettledRow(settled: SettledClaim) {
  live is_won = settled.verdict is :won

  <li>
    <span class="price" class.unpaid={not @is_won}>"${settled.amount}"</span>
    <div class="row">
      <AthleteLabel athlete={settled.athlete}/>
      <span class="badge verdict" class.success={@is_won} class.danger={not @is_won}>
        {settled.verdict.label}
      </span>
    </div>
    <small class="muted">{settled.reason}</small>
  </li>
}

view MoveRow(move: LoggedMove) {
  <li>
    <span class="price">"${move.amount}"</span>
    <div class="row">
      <AthleteLabel athlete={move.athlete}/>
      if move.won_tie { <span class="badge warning">"Won a tie"</span> }
    </div>
    <small class="muted">
      "To {isolated(move.team)}"
      if move.dropped is some(name) { ", who dropped {name}" }
    </small>
  </li>
}
