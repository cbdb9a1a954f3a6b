// The teams that have joined so far.
import avatar { Avatar }
import icons { Icon }
import router
import widgets/dialog
import ../../share/limits { max_teams }
import ../../share/isolation { isolated }
import ../../src/leagues { ListedTeam, Overview }
import ../../src/teams

pub view LobbyTeams(overview: Overview) {
  <div class="card stack">
    <h2>"Teams " <small class="muted">"{overview.teams.size} of {max_teams}"</small></h2>
    <ul class="list lobby-teams">
      for team in overview.teams { <TeamRow league_id={overview.id} team={team}/> }
    </ul>
    if overview.is_commissioner and overview.teams.size < max_teams {
      <div class="row">
        <button on.click={await Server.teams.add_computer(overview.id)}>
          <Icon name={icons.bot}/>"Add a computer team"
        </button>
        <span class="muted">"It bids blind, like everyone else."</span>
      </div>
    }
  </div>
}

view TeamRow(league_id: Text, team: ListedTeam) {
  <li>
    <Avatar name={team.name}/>
    <div><strong>{isolated(team.name)}</strong><small>{isolated(team.manager)}</small></div>
    if team.is_mine { <span class="badge primary">"You"</span> }
    if team.is_commissioner { <span class="badge">"Commissioner"</span> }
    if team.may_remove and team.is_mine {
      <button class="ghost small" on.click={leave(league_id, team)}>"Leave"</button>
    } else if team.may_remove {
      <button
        class="ghost small"
        aria-label="Remove {team.name}"
        on.click={remove(league_id, team)}
      >
        "Remove"
      </button>
    }
  </li>
}

action leave(league_id: Text, team: ListedTeam) {
  skip if running

  if await dialog.confirm("Leave this league?", accept: "Leave it", is_destructive: true) {
    await Server.teams.remove(league_id, team.id)
    router.push("/")
  }
}

action remove(league_id: Text, team: ListedTeam) {
  queue if running

  detail = "Anyone who has the invitation link can join again, until you make a new one."
  if await dialog.confirm(
    "Remove {isolated(team.name)}?",
    detail: detail,
    accept: "Remove team",
    is_destructive: true,
  ) {
    await Server.teams.remove(league_id, team.id)
  }
}
