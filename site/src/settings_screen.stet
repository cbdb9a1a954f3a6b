// A league's rules, and the settings that the user may change.
import editing { Draft }
import router
import widgets/dialog
import widgets/toasts
import ../../share/isolation { isolated }
import ../../src/commissioner
import ../../src/leagues { Overview }
import ../../src/teams
import ./how_it_works { HowItWorks }
import ./layout { Field }
import ./league_layout { LeagueLayout }
import ./lobby { SettingsSummary }

view SettingsScreen(league_id: Text) at "/leagues/{league_id}/settings" in LeagueLayout {
  live overview = await Server.leagues.overview(league_id)

  <title>"Rules and settings"</title>
  <hgroup>
    <h1>"Rules and settings"</h1>
    for team in @overview.teams if team.is_commissioner {
      <p>"{isolated(team.manager)} is the commissioner."</p>
    }
  </hgroup>
  <div class="with-aside">
    <div class="card stack">
      <h2>"How it works"</h2>
      <HowItWorks/>
      <SettingsSummary settings={@overview.settings}/>
    </div>
    <div class="stack">
      <TeamForm overview={@overview}/>
      if @overview.is_commissioner {
        <LeagueForm overview={@overview}/>
        <HandOverForm overview={@overview}/>
        if @overview.stage is :preseason {
          <button class="ghost danger" on.click={delete_league(league_id)}>
            "Delete this league"
          </button>
        }
      }
    </div>
  </div>
}

action delete_league(league_id: Text) {
  skip if running

  if await dialog.confirm(
    "Delete this league and all its teams?",
    accept: "Delete",
    is_destructive: true,
  ) {
    await Server.commissioner.delete_league(league_id)
    router.push("/")
  }
}

view TeamForm(overview: Overview) {
  var draft = Draft.of(overview.team_name)

  <form
    class="card"
    edits={edit @draft}
    key={overview.id}
    on.submit={
      await Server.teams.rename(overview.id, form)
      toasts.show("Your team's name is saved.", kind: :success)
    }
  >
    <Field label="Your team's name" value={edit @draft} required/>
    <button>"Rename team"</button>
  </form>
}

view LeagueForm(overview: Overview) {
  var draft = Draft.of(overview.settings)

  // A field that has gone would otherwise still send what was typed in it.
  fn restore_fixed_settings() {
    @draft.allowance.set(overview.settings.allowance)
    @draft.roster_limit.set(overview.settings.roster_limit)
    @draft.weeks.set(overview.settings.weeks)
  }

  <form
    class="card"
    edits={edit @draft}
    key={overview.id}
    on.submit={
      if overview.stage is not :preseason { restore_fixed_settings() }
      await Server.commissioner.change_settings(overview.id, form)
      toasts.show("The settings are saved.", kind: :success)
    }
  >
    <Field label="League name" value={edit @draft.name} required/>
    if overview.stage is :preseason {
      <Field
        label="Allowance for the season, in dollars"
        inputmode="numeric"
        value={edit @draft.allowance}
        required
      />
      <Field
        label="Most athletes on a roster"
        inputmode="numeric"
        value={edit @draft.roster_limit}
        required
      />
      <Field label="Weeks in the season" inputmode="numeric" value={edit @draft.weeks} required/>
    }
    <button>"Save settings"</button>
  </form>
}

view HandOverForm(overview: Overview) {
  live others = overview.teams.filter(team => not team.is_mine and not team.is_computer)

  action hand_over(team_id: Text) {
    skip if running

    name = @others.first_where(team => team.id == team_id)?.manager else return
    detail = "You'll keep your team. Unless a week becomes overdue, only they will be able to give the job back."
    if await dialog.confirm(
      "Make {isolated(name)} the commissioner?",
      detail: detail,
      accept: "Step down",
    ) {
      await Server.commissioner.hand_over(overview.id, team_id)
    }
  }

  if not @others.is_empty() {
    <form class="card" on.submit={hand_over(form)}>
      <label>
        "New commissioner"
        <select name="team_id">
          for team in @others {
            <option value={team.id}>"{isolated(team.manager)} ({isolated(team.name)})"</option>
          }
        </select>
      </label>
      <button>"Hand over"</button>
    </form>
  }
}
