// A league's first screen, which depends on how far its season has come.
import ../../share/isolation { isolated }
import ../../src/leagues
import ../../src/market
import ./claims_desk { ClaimsDesk }
import ./league_layout { LeagueLayout }
import ./lobby { Lobby }
import ./standings { FinalStandings }
import ../../src/results
import ../../src/seasons
import ../../src/trades

view LeagueScreen(league_id: Text) at "/leagues/{league_id}" in LeagueLayout {
  live overview = await Server.leagues.overview(league_id)
  live desk = await Server.market.desk(league_id)
  live athletes = await Server.market.free_agents(league_id)
  live latest = await Server.results.report(league_id, none)
  live tray = await Server.trades.tray(league_id)
  live standings = await Server.seasons.standings(league_id)

  <title>{isolated(@overview.settings.name)}</title>
  if @desk is some(desk) {
    <ClaimsDesk
      overview={@overview}
      desk={desk}
      athletes={@athletes}
      latest={@latest}
      waiting={@tray.waiting}
    />
  } else if @overview.stage is :over {
    <FinalStandings standings={@standings}/>
  } else {
    <Lobby overview={@overview}/>
  }
}
