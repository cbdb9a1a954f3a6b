// A league's first screen.
import ./league_layout { LeagueLayout }
import ./lobby { Lobby }
import ../../src/leagues

view LeagueScreen(league_id: Text) at "/leagues/{league_id}" in LeagueLayout {
  live overview = await Server.leagues.overview(league_id)

  <title>{@overview.settings.name}</title>
  <Lobby overview={@overview}/>
}
