import calls { Edit }
import test_tabs { css }
import server/scenarios { becomes_true, wait }
import ./bids
import ./kit/scene {
  Cast, best_free_agents, bid_on, close_week, desk_of, in_week_one, make_trade, standing_of,
}
import ./league { Terms }
import ./main { play }
import ./names { Name }
import ./teams

with scenarios, test_tabs

test "each failed claim has its reason, and the league sees only the moves" {
  play(() => {
    Cast { id, ann, bo, cy } = in_week_one()
    (free, spare) = (best_free_agents(bo, id), copy desk_of(bo, id).roster[0])
    bid_on(ann, id, free[0], 70)
    bid_on(bo, id, free[0], 65)
    bid_on(bo, id, free[1], 60, spare)
    bid_on(bo, id, free[2], 41)
    bid_on(bo, id, free[3], 30, spare)
    bid_on(bo, id, free[4], 15)
    bid_on(bo, id, free[5], 10)
    bid_on(cy, id, free[2], 3)
    (office, tab) = (ann.open_tab("/leagues/{id}"), bo.open_tab("/leagues/{id}"))
    office.click("Close week 1")
    office.click("Settle the claims")
    expect office.texts(css(".settled small")) == ["This filled an open spot."]
    expect office.texts(css(".moves .price")) == ["$70", "$60", "$15", "$3"]
    expect office.texts(css(".moves strong")) == [0, 1, 4, 2].map(i => free[i].name)
    expect office.texts(css(".moves small"))
      == ["To Owls", "To Elks, who dropped {spare.name}", "To Elks", "To Rams"]
    expect not office.is_visible("Won a tie")

    expect becomes_true(5s, () => tab.is_visible("You won 2 of your 6 claims in week 1."))
    expect tab.texts(css(".stats dd"))[..2] == ["$25 of $100", "7 of 7"]
    wait(1s)
    tab.click("See the results")
    expect tab.texts(css(".settled strong")) == free[..6].map(it => it.name)
    expect tab.texts(css(".settled .price")) == ["$65", "$60", "$41", "$30", "$15", "$10"]
    expect tab.texts(css(".verdict"))
      == ["Outbid", "Won", "Not enough left", "Drop already gone", "Won", "Roster full"]
    expect tab.texts(css(".settled small")) == [
      "Owls won with $70.",
      "You dropped {spare.name}.",
      "After winning {free[1].name} for $60, you had $40 left.",
      "You had already dropped {spare.name} to sign {free[1].name}.",
      "This filled an open spot.",
      "{free[4].name} had taken your last open spot, and this claim named nobody to drop.",
    ]
  })
}

test "a tie goes to the better priority, who moves to the back" {
  play(() => {
    Cast { id, ann, bo, cy } = in_week_one()
    queue = [copy ann, bo, cy].sorted_by(client => desk_of(client, id).priority)
    star = copy best_free_agents(ann, id)[0]
    for client in reverse queue[..2] { bid_on(client, id, star, 25) }
    close_week(ann, id)

    tabs = queue.map(client => client.open_tab("/leagues/{id}/results"))
    expect tabs[0].texts(css(".settled small"))
      == ["This filled an open spot. You won a tie on priority, and so moved to the back."]
    expect tabs[1].texts(css(".verdict")) == ["Lost a tie"]
    expect tabs[1].texts(css(".settled small")) == [
      "{standing_of(queue[0], id).team.name} also bid $25, and had better priority at that point.",
    ]
    expect tabs[2].is_visible("Won a tie") and tabs[2].is_visible("You made no claims that week.")
    expect queue.map(client => desk_of(client, id).priority) == [3, 1, 2]
    tabs[0].click("Teams")
    expect tabs[0].texts(css(".mine .priority, .mine .allowance"))
      == ["Priority 3", "$75 of $100 left"]
    expect tabs[0].attribute(css(".mine progress"), "value") == "75"
    expect tabs[0].texts(css("tr:has(.my-team) > *"))[2..4] == ["3", "$75"]
    tabs[1].click("Claims")
    expect tabs[1].is_visible("Your claim in week 1 failed.")
    tabs[2].click("Log")
    expect tabs[2].texts(css("tbody .warning")) == ["Won a tie"]
  })
}

test "the results of earlier weeks stay" {
  play(() => {
    Cast { id, ann, .. } = in_week_one()
    tab = ann.open_tab("/leagues/{id}/results")
    expect tab.has_text(css(".empty"), "When the commissioner closes the first week")
    bid_on(ann, id, best_free_agents(ann, id)[0], 4)
    for _ in 1..=2 { close_week(ann, id) }
    expect becomes_true(5s, () => tab.is_visible("Week 2 results"))
      and tab.is_visible("Nobody made a move.")
    wait(1s)
    tab.click("Week 1")
    expect tab.texts(css(".moves .price")) == ["$4"] and tab.texts(css(".verdict")) == ["Won"]
  })
}

test "a claim that's being typed as the week closes doesn't land in the next" {
  play(() => {
    Cast { id, ann, bo, .. } = in_week_one()
    tab = bo.open_tab("/leagues/{id}")
    tab.click("Bid on {best_free_agents(bo, id)[0].name}")
    tab.type("Your bid", "12")
    close_week(ann, id)
    wait(5s)
    tab.click("Place claim")
    expect tab.is_visible("Week 1 has already closed.") and desk_of(bo, id).claims.is_empty()
  })
}

test "confirming late doesn't close a second week" {
  play(() => {
    Cast { id, ann, .. } = in_week_one()
    tab = ann.open_tab("/leagues/{id}")
    tab.click("Close week 1")
    close_week(ann, id)
    wait(5s)
    tab.click("Settle the claims")
    expect tab.has_text(css("body"), "Week 1 has already closed.") and desk_of(ann, id).week == 2
  })
}

test "the log has every move and no failed claim, with the latest week first" {
  play(() => {
    Cast { id, ann, bo, cy } = in_week_one()
    expect cy.open_tab("/leagues/{id}/log").is_visible("0 moves this season, for $0 in all.")
    (star, spare) = (copy best_free_agents(bo, id)[0], copy desk_of(bo, id).roster[0])
    bid_on(bo, id, star, 30, spare)
    bid_on(ann, id, star, 29)
    close_week(ann, id)
    bid_on(ann, id, spare, 4)
    close_week(ann, id)

    tab = cy.open_tab("/leagues/{id}/log")
    expect tab.is_visible("2 moves this season, for $34 in all.")
    cells = tab.texts(css("tbody tr > *"))
    expect tab.texts(css("tbody strong")) == [spare.name, star.name]
    expect cells[1..5] == ["Owls", "", "2", "$4"]
    expect cells[6..] == ["Elks", spare.name, "1", "$30"]
  })
}

test "equal bids are listed in the order that their manager chose, whichever won" {
  play(() => {
    Cast { id, ann, bo, .. } = in_week_one()
    free = best_free_agents(bo, id)
    for i, amount in [10, 10, 10, 20] { bid_on(bo, id, free[i], amount) }
    for i in [2, 3] { bid_on(ann, id, free[i], 21, desk_of(ann, id).roster[i]) }
    bo.send(Server.bids.reorder(desk_of(bo, id).claims[3].target, free[0].id))
    close_week(ann, id)

    tab = bo.open_tab("/leagues/{id}/results")
    expect tab.texts(css(".settled strong")) == [3, 2, 0, 1].map(i => free[i].name)
    expect tab.texts(css(".verdict")) == ["Outbid", "Outbid", "Won", "Roster full"]
  })
}

test "a claim that a trade has left short of both dollars and its drop is told of the dollars" {
  play(() => {
    Cast { id, ann, bo, cy } = in_week_one()
    (b1, c1) = (copy desk_of(bo, id).roster[0], copy desk_of(cy, id).roster[0])
    bid_on(bo, id, best_free_agents(bo, id)[0], 80, b1)
    make_trade(bo, cy, id, Terms { gives: [b1.id], gets: [c1.id], pays: 30 })
    tab = bo.open_tab("/leagues/{id}")
    expect tab.texts(css(".claim small:not(.muted)")) == ["Invalid: a trade left you only $70"]

    close_week(ann, id)
    tab.click("Results")
    expect tab.texts(css(".verdict")) == ["Not valid"]
    expect tab.texts(css(".settled small")) == ["A trade left you only $70."]
  })
}

test "a closed week's reasons and moves follow a team's new name" {
  play(() => {
    Cast { id, ann, bo, cy } = in_week_one()
    wanted = copy best_free_agents(bo, id)[0]
    bid_on(bo, id, wanted, 30)
    bid_on(cy, id, wanted, 20)
    close_week(ann, id)
    _ = bo.send(Server.teams.rename(id, Edit.of("Elks", "Yaks")))
    expect cy.send(Server.results.report(id, 1))?.claims[0].reason == "Yaks won with $30."
    expect cy.send(Server.results.log(id)).map(move => move.team) == ["Yaks"]
  })
}

test "the log is sorted and searched by team, whatever letters the names have" {
  set_time_limit(120s)
  play(() => {
    Cast { id, ann, bo, cy } = in_week_one()
    free = best_free_agents(ann, id)
    renamings: List<(Name, Name)> = [("Owls", "Moths"), ("Elks", "Élans"), ("Rams", "Bears 🐻")]
    for i, manager in [copy ann, bo, cy] {
      _ = manager.send(Server.teams.rename(id, Edit.of(renamings[i].0, renamings[i].1)))
      bid_on(manager, id, free[i], [20, 30, 10][i])
    }

    close_week(ann, id)
    tab = ann.open_tab("/leagues/{id}/log")
    tab.click(css("th button", text: "Team"))
    expect tab.texts(css("tbody strong")) == [2, 1, 0].map(i => free[i].name)
    tab.type(css("input[type=search]"), "élans")
    expect becomes_true(2s, () => tab.texts(css("tbody strong")) == [free[1].name])
  })
}
