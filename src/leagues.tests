import test_tabs { BrowserTab, css }
import server/scenarios
import ./commissioner
import ./kit/accounts { joined }
import ./kit/scene { best_free_agents, bid_on, close_week, code_of, new_league, start_season }
import ./main { play }

pub fn league_with_id(id: Str, team_name: Name) -> NewLeague {
  NewLeague { id, invite_code: id, name: "Monday League", team_name }
}

test "someone creates a league, and only they have it listed" with scenarios, test_tabs {
  play(() => {
    tab = joined("Ann").open_tab("/")
    tab.type("League name", "Sunday League")
    tab.type("Your team's name", " ")
    tab.click("Create league")
    expect tab.is_visible("Enter a name of up to 40 characters.")
    tab.type("Your team's name", "Owls")
    tab.click("Create league")
    tab.visit("/")
    expect tab.texts(css(".league-card h2")) == ["Sunday League"]
    expect tab.is_visible("Owls · 1 team") and tab.is_visible("Commissioner")
    expect joined("Bo").send(Server.leagues.mine()).is_empty()
  })
}

test "one account can be in a hundred leagues, but can't go on to fill the server" with scenarios {
  set_time_limit(120s)
  play(() => {
    ((ann, anns), eve) = (new_league(), joined("Eve"))
    ids = List.filled_by(100, _ => eve.send(Server.leagues.create("Another", "Moths")))
    for id in ids { eve.send(Server.teams.add_computer(id)) }
    joining = Server.invitations.accept(code_of(ann, anns), "Moths")
    refusal = "You're already in 100 leagues, which is the most that one account can be."
    expect eve.send(Server.leagues.create("One more", "Moths")) fails e and e.message == refusal
    expect eve.send(joining) fails e and e.message == refusal

    // Her leagues still work, and so do other people's, with the same computer team.
    start_season(eve, ids[0])
    ann.send(Server.teams.add_computer(anns))
    eve.send(Server.commissioner.delete_league(ids[1]))
    expect eve.send(joining) == anns and eve.send(Server.leagues.mine()).size == 100
  })
}

test "every screen of a league fits a phone, with the longest names" with scenarios, test_tabs {
  set_time_limit(120s)
  play(() => {
    (ann, longest) = (joined("w".repeat(60)), Name("W".repeat(40)))
    id = ann.send(Server.leagues.create(longest, longest))
    ann.send(Server.teams.add_computer(id))
    tab = ann.open_tab("/")
    tab.resize(390, 800)
    var too_wide = too_wide_of(tab, ["/", "/join/{code_of(ann, id)}", "/leagues/{id}"])

    start_season(ann, id)
    bid_on(ann, id, best_free_agents(ann, id)[0], 100)
    close_week(ann, id)
    sections = ["", "/results", "/log", "/teams", "/settings"]
    too_wide += too_wide_of(tab, sections.map(section => "/leagues/{id}{section}"))
    expect too_wide == []
  })
}

fn too_wide_of(tab: BrowserTab, paths: [Text]) -> List<Text> {
  var found = List<Text>()
  for path in paths {
    tab.visit(path)
    if tab.overflows_horizontally(css("main")) { found.push(path) }
  }

  found
}
