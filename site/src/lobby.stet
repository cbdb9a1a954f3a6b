// A league before its season starts, while managers are joining.
import browser { window }
import calls
import widgets/dialog
import widgets/toasts
import ../../share/limits { min_teams }
import ../../src/league { Settings }
import ../../src/leagues { Overview }
import ../../src/invitations
import ../../src/seasons
import ./lobby_teams { LobbyTeams }

pub view Lobby(overview: Overview) {
  <div class="scoreboard dark">
    <header class="row">
      <hgroup>
        <h1>"Preseason"</h1>
        <p>
          "When the commissioner starts the season, each team is dealt a lineup and bidding opens."
        </p>
      </hgroup>
      if overview.is_commissioner { <StartButton overview={overview}/> }
    </header>
    <SettingsSummary settings={overview.settings}/>
  </div>
  <div class="with-aside">
    <LobbyTeams overview={overview}/>
    if overview.invite_code is some(code) { <InviteCard league_id={overview.id} code={code}/> }
  </div>
}

view StartButton(overview: Overview) {
  live decision = calls.deciding_on(overview)

  action start() {
    skip if running

    question = "Start the season with {overview.teams.size} teams?"
    detail = "Priority is drawn by lot. After that nobody can join, and the settings are fixed."
    if await dialog.confirm(question, detail: detail, accept: "Start it") {
      await Server.seasons.start(@decision.seen)
    }
  }

  if overview.teams.size < min_teams {
    <span class="badge warning">"Waiting for a second team"</span>
  } else {
    <button class="primary" on.click={start()}>"Start the season"</button>
  }
}

pub view SettingsSummary(settings: Settings) {
  <dl class="stats">
    <div><dt>"Allowance"</dt><dd>"${settings.allowance}"</dd></div>
    <div><dt>"Roster limit"</dt><dd>"{settings.roster_limit}"</dd></div>
    <div><dt>"Season"</dt><dd>{settings.weeks.with_noun("week", "weeks")}</dd></div>
  </dl>
}

view InviteCard(league_id: Text, code: Text) {
  var origin = ""
  live link = "{@origin}/join/{code}"

  task find_origin { @origin = window.location.origin }

  action copy_link() {
    skip if running

    if await Clipboard.write(@link) {
      toasts.show("Link copied", kind: :success)
    } else {
      toasts.show("Your browser wouldn't copy it. Select the link and copy it yourself.")
    }
  }

  action renew() {
    skip if running

    if await dialog.confirm(
      "Make a new link?",
      detail: "The old one will stop working.",
      accept: "Replace it",
    ) {
      await Server.invitations.renew(league_id)
    }
  }

  <div class="card stack">
    <h2>"Invite managers"</h2>
    <p class="muted">"Anyone with this link can join until the season starts."</p>
    <input aria-label="Invitation link" readonly value={@link}/>
    <div class="row">
      <button on.click={copy_link()}>"Copy link"</button>
      <button class="ghost" on.click={renew()}>"New link"</button>
    </div>
  </div>
}
