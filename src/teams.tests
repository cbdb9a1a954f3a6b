import test_tabs { css }
import server/scenarios
import ./main { play }
import ./seasons { Cast, in_preseason, start_season }
import ./leagues
import ./commissioner

test "a manager renames their team, but not to another's name" with scenarios, test_tabs {
  play(() => {
    Cast { id, bo, .. } = in_preseason()
    tab = bo.open_tab("/leagues/{id}/settings")
    tab.type("Your team's name", "owls")
    tab.click("Rename team")
    expect tab.is_visible("Another team has that name.")
    tab.type("Your team's name", "ELKS")
    tab.click("Rename team")
    tab.click("Lobby")
    expect tab.texts(css(".lobby-teams strong")) == ["ELKS", "Owls", "Rams"]
  })
}

test "before the season, a manager leaves and another is removed" with scenarios, test_tabs {
  play(() => {
    Cast { id, ann, bo, cy } = in_preseason()
    tab = bo.open_tab("/leagues/{id}")
    expect tab.texts(css(".lobby-teams button")) == ["Leave"]
    tab.click("Leave")
    tab.click("Leave it")
    expect tab.address() == "/" and tab.count(css(".league-card")) == 0

    office = ann.open_tab("/leagues/{id}")
    office.click("Remove Rams")
    office.click("Remove team")
    expect office.texts(css(".lobby-teams strong")) == ["Owls"]
    expect cy.send(Server.leagues.overview(id)) fails e and e.kind is :not_found
  })
}

test "nobody removes a rival, the commissioner, or a team that's in a season" with scenarios {
  play(() => {
    Cast { id, ann, bo, .. } = in_preseason()
    [elks, owls, rams] = ann.send(Server.leagues.overview(id)).teams else panic("not three teams")
    expect bo.send(Server.teams.remove(id, rams.id)) fails e and e.message.starts_with("Only the")
    expect ann.send(Server.teams.remove(id, owls.id)) fails e and e.message.starts_with("Hand the")
    start_season(ann, id)
    expect bo.send(Server.teams.remove(id, elks.id)) fails e and e.message.contains("has started")
    expect ann.send(Server.commissioner.delete_league(id)) fails e and e.message.contains("started")
  })
}
