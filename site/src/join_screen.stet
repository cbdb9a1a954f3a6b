// Where an invitation's link leads.
import router
import ../../share/isolation { isolated }
import ./layout { Field, UserLayout }
import ./lobby { SettingsSummary }
import ../../src/invitations

view JoinScreen(code: Text) at "/join/{code}" in UserLayout {
  live invitation = await Server.invitations.preview(code)

  <title>"Join {isolated(@invitation.settings.name)}"</title>
  <div class="card stack invitation">
    <hgroup>
      <h1>{isolated(@invitation.settings.name)}</h1>
      <p>"{isolated(@invitation.commissioner)} has invited you to manage a team."</p>
    </hgroup>
    <SettingsSummary settings={@invitation.settings}/>
    if @invitation.joined_id is some(id) {
      <a class="button primary" href="/leagues/{id}">"You're in. Go to the league"</a>
    } else {
      <form
        on.submit={
          id = await Server.invitations.accept(code, form)
          router.push("/leagues/{id}")
        }
      >
        <Field label="Your team's name" name="team_name" required autocomplete="off" autofocus/>
        <button class="primary">"Join the league"</button>
      </form>
    }
  </div>
}
