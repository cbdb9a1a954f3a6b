import tasks
import test_tabs { css }
import server/scenarios
import ./commissioner
import ./invitations
import ./kit/accounts { joined }
import ./kit/scene { Cast, close_week, code_of, in_preseason, new_league, start_season }
import ./leagues
import ./main { play }
import ./results

test "a manager renames their team, but not to another's name" with scenarios, test_tabs {
  play(() => {
    Cast { id, bo, .. } = in_preseason()
    tab = bo.open_tab("/leagues/{id}/settings")
    tab.type("Your team's name", "owls")
    tab.click("Rename team")
    expect tab.is_visible("Another team has that name.")
    tab.type("Your team's name", "ELKS")
    tab.click("Rename team")
    tab.click("Lobby")
    expect tab.texts(css(".lobby-teams strong")) == ["ELKS", "Owls", "Rams"]
  })
}

test "before the season, a manager leaves and another is removed" with scenarios, test_tabs {
  play(() => {
    Cast { id, ann, bo, cy } = in_preseason()
    tab = bo.open_tab("/leagues/{id}")
    expect tab.texts(css(".lobby-teams button")) == ["Leave"]
    tab.click("Leave")
    tab.click("Leave it")
    expect tab.address() == "/" and tab.count(css(".league-card")) == 0

    office = ann.open_tab("/leagues/{id}")
    office.click("Remove Rams")
    office.click("Remove team")
    expect office.texts(css(".lobby-teams strong")) == ["Owls"]
    expect cy.send(Server.leagues.overview(id)) fails e and e.kind is :not_found
  })
}

test "nobody removes a rival, the commissioner, or a team that's in a season" with scenarios {
  play(() => {
    Cast { id, ann, bo, .. } = in_preseason()
    [elks, owls, rams] = ann.send(Server.leagues.overview(id)).teams else panic("not three teams")
    expect bo.send(Server.teams.remove(id, rams.id)) fails e and e.message.starts_with("Only the")
    expect ann.send(Server.teams.remove(id, owls.id)) fails e and e.message.starts_with("Hand the")
    start_season(ann, id)
    expect bo.send(Server.teams.remove(id, elks.id)) fails e and e.message.contains("has started")
    expect ann.send(Server.commissioner.delete_league(id)) fails e and e.message.contains("started")
  })
}

test "one person plays against a computer team, which can't be commissioner"
    with scenarios, test_tabs {
  play(() => {
    (ann, id) = new_league()
    tab = ann.open_tab("/leagues/{id}")
    tab.click("Add a computer team")
    expect tab.texts(css(".lobby-teams small")) == ["Computer", "Ann"]
    robot = copy ann.send(Server.leagues.overview(id)).teams[0]
    expect ann.send(Server.commissioner.hand_over(id, robot.id)) fails e
      and e.message == "The commissioner has to be a person."

    start_season(ann, id)
    close_week(ann, id)
    moves = ann.send(Server.results.log(id))
    expect not moves.is_empty() and moves.all(move => move.team == "Circuit Breakers")
  })
}

test "of two people who race for a league's last place, one gets it" with scenarios {
  set_time_limit(120s)
  play(() => {
    ((ann, id), hopefuls) = (new_league(), [joined("Bo"), joined("Cy")])
    for _ in 0..10 { ann.send(Server.teams.add_computer(id)) }
    code = code_of(ann, id)
    replies = simulate(only: [], () => tasks.map_index(2, i => {
      hopefuls[i].post_call(Server.invitations.accept(code, "Team {i}"))
    }))

    expect replies.count(reply => reply.contains("This league is full.")) == 1
    expect ann.send(Server.teams.add_computer(id)) fails e and e.message.contains("is full")
    expect ann.send(Server.leagues.overview(id)).teams.size == 12
  })
}
