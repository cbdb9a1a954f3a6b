// A user's leagues, and the form that creates another.
import router
import ../../share/isolation { isolated }
import ../../src/leagues { LeagueCard }
import ./layout { Field, UserLayout }

view HomeScreen() at "/" in UserLayout {
  live cards = await Server.leagues.mine()

  <title>"Your leagues"</title>
  <h1>"Your leagues"</h1>
  <div class="with-aside">
    <div class="stack">
      for card in @cards { <LeagueLink card={card}/> }
      if @cards.is_empty() {
        <p class="empty card">
          "You aren't in a league yet. Start one here, or ask a commissioner for their invitation link."
        </p>
      }
    </div>
    <form
      class="card"
      on.submit={
        id = await Server.leagues.create(form)
        router.push("/leagues/{id}")
      }
    >
      <h2>"Start a league"</h2>
      <p class="muted">"You'll be its commissioner, and manage a team of your own."</p>
      <Field label="League name" name="name" required autocomplete="off"/>
      <Field label="Your team's name" name="team_name" required autocomplete="off"/>
      <button class="primary">"Create league"</button>
    </form>
  </div>
}

view LeagueLink(card: LeagueCard) {
  <a class="card row league-card" href="/leagues/{card.id}">
    <hgroup>
      <h2>{isolated(card.name)}</h2>
      <p>"{isolated(card.team_name)} · {card.team_count.with_noun("team", "teams")}"</p>
    </hgroup>
    if card.is_commissioner { <span class="badge">"Commissioner"</span> }
    match card.stage {
      :preseason => <span class="badge warning">"Preseason"</span>
      :week(week) => <span class="badge success">"Week {week}"</span>
      :over => <span class="badge">"Season over"</span>
    }
  </a>
}
