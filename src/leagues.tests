import test_tabs { css }
import server/scenarios
import ./commissioner
import ./kit/accounts { joined }
import ./kit/scene { code_of, new_league, start_season }
import ./main { play }

// For names.tests, which can't see a NewLeague's fields.
pub fn league_with_id(id: Str, team_name: Name) -> NewLeague {
  NewLeague { id, invite_code: id, name: "Monday League", team_name }
}

test "someone creates a league, and only they have it listed" with scenarios, test_tabs {
  play(() => {
    tab = joined("Ann").open_tab("/")
    tab.type("League name", "Sunday League")
    tab.type("Your team's name", " ")
    tab.click("Create league")
    expect tab.is_visible("Enter a name of up to 40 characters.")
    tab.type("Your team's name", "Owls")
    tab.click("Create league")
    tab.visit("/")
    expect tab.texts(css(".league-card h2")) == ["Sunday League"]
    expect tab.is_visible("Owls · 1 team") and tab.is_visible("Commissioner")
    expect joined("Bo").send(Server.leagues.mine()).is_empty()
  })
}

test "one account can be in a hundred leagues, but can't go on to fill the server" with scenarios {
  set_time_limit(120s)
  play(() => {
    ((ann, anns), eve) = (new_league(), joined("Eve"))
    ids = List.filled_by(100, _ => eve.send(Server.leagues.create("Another", "Moths")))
    for id in ids { eve.send(Server.teams.add_computer(id)) }
    joining = Server.invitations.accept(code_of(ann, anns), "Moths")
    refusal = "You're already in 100 leagues, which is the most that one account can be."
    expect eve.send(Server.leagues.create("One more", "Moths")) fails e and e.message == refusal
    expect eve.send(joining) fails e and e.message == refusal

    // Her leagues still work, and so do other people's, with the same computer team.
    start_season(eve, ids[0])
    ann.send(Server.teams.add_computer(anns))
    eve.send(Server.commissioner.delete_league(ids[1]))
    expect eve.send(joining) == anns and eve.send(Server.leagues.mine()).size == 100
  })
}
