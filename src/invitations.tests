import test_tabs { css, open_tab }
import server/scenarios { becomes_true }
import ./kit/accounts { join_by_form, joined }
import ./kit/scene { Cast, code_of, in_week_one, new_league }
import ./leagues
import ./main { play }

test "a visitor follows the link, signs up and appears in the lobby" with scenarios, test_tabs {
  play(() => {
    (ann, id) = new_league()
    (lobby, path) = (ann.open_tab("/leagues/{id}"), "/join/{code_of(ann, id)}")
    expect lobby.value("Invitation link").ends_with(path)

    tab = open_tab(path, browser: "Bo's")
    join_by_form(tab, "Bo")
    expect tab.is_visible("Ann has invited you to manage a team.")
    expect tab.texts(css(".stats dd")) == ["$100", "7", "14 weeks"]
    tab.type("Your team's name", " OWLS")
    tab.click("Join the league")
    expect tab.is_visible("Another team has that name.")
    tab.type("Your team's name", "Elks")
    tab.click("Join the league")
    expect tab.address() == "/leagues/{id}" and not tab.is_visible("Invite managers")
    expect becomes_true(2s, () => lobby.texts(css(".lobby-teams strong")) == ["Elks", "Owls"])
    expect lobby.texts(css(".lobby-teams small")) == ["Bo", "Ann"]
  })
}

test "only the commissioner has the link, and a new one ends the old" with scenarios {
  play(() => {
    ((ann, id), bo, cy) = (new_league(), joined("Bo"), joined("Cy"))
    code = code_of(ann, id)
    _ = bo.send(Server.invitations.accept(code, "Elks"))
    expect bo.send(Server.invitations.accept(code, "Rams")) fails e
      and e.message == "You already have a team in this league."
    expect bo.send(Server.leagues.overview(id)).invite_code is none
    expect bo.send(Server.invitations.renew(id)) fails e and e.kind is :forbidden

    ann.send(Server.invitations.renew(id))
    expect cy.send(Server.invitations.accept(code, "Rams")) fails e and e.kind is :not_found
    expect cy.send(Server.leagues.overview(id)) fails e and e.kind is :not_found
    expect cy.send(Server.invitations.accept(code_of(ann, id), "Rams")) == id
  })
}

test "the link still leads a manager to their league once the season has started"
    with scenarios, test_tabs {
  play(() => {
    Cast { id, ann, bo, .. } = in_week_one()
    tab = bo.open_tab("/join/{code_of(ann, id)}")
    tab.click("You're in. Go to the league")
    expect tab.is_visible("Elks · Week 1 of 14")
    tab.visit("/")
    expect tab.texts(css(".league-card p, .league-card .badge")) == ["Elks · 3 teams", "Week 1"]
  })
}
