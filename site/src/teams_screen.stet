// Every team's roster, allowance and priority.
import avatar { Avatar }
import ../../share/isolation { isolated }
import ../../src/league { Settings }
import ../../src/leagues
import ../../src/market
import ../../src/marks { Marks }
import ../../src/seasons { Standing }
import ./athlete { Roster }
import ./league_layout { LeagueLayout }
import ./standings { StandingsTable }

view TeamsScreen(league_id: Text) at "/leagues/{league_id}/teams" in LeagueLayout {
  live overview = await Server.leagues.overview(league_id)
  live standings = await Server.seasons.standings(league_id)
  live desk = await Server.market.desk(league_id)

  <title>"Teams"</title>
  <h1>"Teams"</h1>
  if @standings.is_empty() {
    <p class="empty">"Rosters are dealt when the season starts."</p>
  } else {
    <StandingsTable standings={@standings}/>
  }
  <div class="team-cards">
    for standing in @standings key standing.team.id {
      <TeamCard
        standing={standing}
        settings={@overview.settings}
        marks={@desk?.marks else Marks {}}
      />
    }
  </div>
}

view TeamCard(standing: Standing, settings: Settings, marks: Marks) {
  <div class="card stack team-card" class.mine={standing.team.is_mine}>
    <div class="row">
      <Avatar name={standing.team.name}/>
      <hgroup>
        <h2>{isolated(standing.team.name)}</h2><p>{isolated(standing.team.manager)}</p>
      </hgroup>
      <span class="badge priority">"Priority {standing.priority}"</span>
    </div>
    <label class="allowance">
      if standing.left <= settings.allowance {
        "${standing.left} of ${settings.allowance} left"
      } else {
        "${standing.left} left"
      }
      <progress value={standing.left} max={settings.allowance}></progress>
    </label>
    <Roster athletes={standing.roster} limit={settings.roster_limit} marks={marks}/>
  </div>
}
