// The frame around a league's screens.
import icons { Icon }
import router
import ../../share/isolation { isolated }
import ./layout { AccountMenu, Layout }
import ../../src/account
import ../../src/leagues

pub view LeagueLayout(league_id: Text, children: view()) at "/leagues/{league_id}" in Layout {
  live name = await Server.account.my_name()
  live overview = await Server.leagues.overview(league_id)

  // This server has the page ask every two seconds. Unlike a loop that refreshes, this also drops a
  // click on a button that has only just moved under the pointer.
  task live { await Server.follow_changes() }

  <div class="shell">
    <header>
      <a class="brand" href="/" data-tip="Your leagues">
        <Icon name={icons.gavel}/>
        <span class="header-name" dir="auto">{isolated(@overview.settings.name)}</span>
      </a>
      <nav>
        if @overview.stage is :preseason {
          <NavLink href="/leagues/{league_id}" section="">
            <Icon name={icons.users}/>"Lobby"
          </NavLink>
        } else {
          <NavLink href="/leagues/{league_id}" section="">
            <Icon name={icons.mail}/>{if @overview.stage is :over { "Final" } else { "Claims" }}
          </NavLink>
          if @overview.stage is not :over {
            <NavLink href="/leagues/{league_id}/trades" section="trades">
              <Icon name={icons.arrow_left_right}/>"Trades"
            </NavLink>
          }
          <NavLink href="/leagues/{league_id}/results" section="results">
            <Icon name={icons.mail_open}/>"Results"
          </NavLink>
          <NavLink href="/leagues/{league_id}/log" section="log">
            <Icon name={icons.scroll_text}/>"Log"
          </NavLink>
          <NavLink href="/leagues/{league_id}/teams" section="teams">
            <Icon name={icons.trophy}/>"Teams"
          </NavLink>
        }
        <NavLink href="/leagues/{league_id}/settings" section="settings">
          <Icon name={icons.settings}/>"League"
        </NavLink>
      </nav>
      <AccountMenu name={@name}/>
    </header>
    <main class="flow">children()</main>
  </div>
}

// `section` is what follows the league's id in the address.
view NavLink(section: Str, children: view(), ...a) {
  live is_current = (router.segments().get(2) else "") == section

  <a aria-current={if @is_current { "page" }} ...>
    children()
  </a>
}
