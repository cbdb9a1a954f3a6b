import test_tabs { css }
import server/scenarios { wait }
import ./kit/scene {
  Cast, best_free_agents, bid_by_form, bid_on, close_week, desk_of, in_week_one, make_trade,
  standing_of,
}
import ./kit/wishes { Wish, Wishes, claims_for, closed_with, league_for_wishes, with_claims }
import ./league { Terms }
import ./main { play }
import ./seasons

test "the table has just the athletes whom nobody owns, best first" with scenarios, test_tabs {
  play(() => {
    Cast { id, bo, .. } = in_week_one()
    (tab, free) = (bo.open_tab("/leagues/{id}"), best_free_agents(bo, id))
    owned = bo.send(Server.seasons.standings(id)).flat_map(it => it.roster)
    expect free.size == 30 and not free.any(athlete => owned.has(athlete))
    expect tab.texts(css("tbody strong")) == free[..25].map(it => it.name)
    expect tab.texts(css(".stats dd"))[..3]
      == ["$100 of $100", "6 of 7", "{standing_of(bo, id).priority} of 3"]
    tab.click("TE")
    expect tab.texts(css("tbody .position")) == List.filled(5, Text("TE"))
  })
}

test "a manager places, changes and withdraws claims" with scenarios, test_tabs {
  play(() => {
    Cast { id, ann, bo, .. } = in_week_one()
    (tab, free) = (bo.open_tab("/leagues/{id}"), best_free_agents(bo, id))
    spare = copy desk_of(bo, id).roster[2]
    bid_by_form(tab, free[0], "12")
    bid_by_form(tab, free[1], "30", spare)
    expect tab.texts(css(".claim .price")) == ["$30", "$12"]
    expect tab.texts(css(".claim strong")) == [free[1].name, free[0].name]
    expect tab.texts(css(".claim .muted")) == [
      "{free[1].position.label} · Drops {spare.name}",
      "{free[0].position.label} · Takes an open spot",
    ]
    expect tab.texts(css("tbody button"))[..3] == ["$12", "$30", "Bid"]
    expect ann.open_tab("/leagues/{id}").count(css(".claim")) == 0

    tab.click("Change your claim for {free[0].name}")
    tab.type("Your bid", "45")
    tab.click("Save claim")
    expect tab.texts(css(".claim .price")) == ["$45", "$30"]
    tab.click("Bid on {free[1].name}")
    expect tab.value("Your bid") == "30" and tab.value("If you win, drop") == "{spare.id}"
    tab.type("If you win, drop", "")
    tab.click("Save claim")
    expect desk_of(bo, id).claims[1].offer == Stake { amount: 30, drop: none }
    tab.click("Withdraw your claim for {free[1].name}")
    expect tab.texts(css(".claim strong")) == [free[0].name]
  })
}

test "a mistake in a bid is explained, and what was typed stays" with scenarios, test_tabs {
  play(() => {
    Cast { id, bo, .. } = in_week_one()
    tab = bo.open_tab("/leagues/{id}")
    bid_by_form(tab, best_free_agents(bo, id)[0], "101")
    expect tab.is_visible("You only have $100 left.") and tab.value("Your bid") == "101"
    tab.type("Your bid", "-1")
    tab.click("Place claim")
    expect tab.is_visible("Enter whole dollars, from $0 to $1,000.")
  })
}

test "equal bids are put in order on the page" with scenarios, test_tabs {
  play(() => {
    Cast { id, bo, .. } = in_week_one()
    free = best_free_agents(bo, id)
    for athlete in free[..2] { bid_on(bo, id, athlete, 5) }
    tab = bo.open_tab("/leagues/{id}")
    tab.click("Move {free[1].name}")
    tab.press("arrowup")
    tab.press("enter")
    expect tab.texts(css(".claim strong")) == [free[1].name, free[0].name]
    expect desk_of(bo, id).claims[0].athlete == free[1]
  })
}

test "a claim is placed once, whatever the network does" with scenarios, test_tabs {
  play(() => {
    Cast { id, bo, .. } = in_week_one()
    tab = bo.open_tab("/leagues/{id}")
    tab.set_network(each(:lost_request(1), :lost_reply(1), :repeat(5s)))
    bid_by_form(tab, best_free_agents(bo, id)[0], "12")
    wait(45s)
    expect tab.texts(css(".claim .price")) == ["$12"] and not tab.is_visible("Place claim")
  })
}

test "a claim is marked as a fallback if those above it could rule it out"
    with scenarios, test_tabs {
  play(() => {
    Cast { id, bo, .. } = in_week_one()
    (free, spare) = (best_free_agents(bo, id), copy desk_of(bo, id).roster[0])
    bid_on(bo, id, free[0], 60, spare)
    bid_on(bo, id, free[1], 20, spare)
    for i, amount in [50, 10, 5] { bid_on(bo, id, free[2 + i], amount) }
    expect bo.open_tab("/leagues/{id}").texts(css(".claim .price, .claim .warning")) == [
      "$60",
      "$50",
      "Fallback: wins above could leave only $40",
      "$20",
      "Fallback: a claim above has this drop",
      "$10",
      "$5",
      "Fallback: wins above could fill your roster",
    ]
  })
}

test "a free agent's figures are shown in the table and in the form" with scenarios, test_tabs {
  play(() => {
    Cast { id, ann, .. } = in_week_one()
    close_week(ann, id)
    after_one = best_free_agents(ann, id)
    close_week(ann, id)
    (tab, star) = (ann.open_tab("/leagues/{id}"), copy best_free_agents(ann, id)[0])
    first = after_one.first_where(it => it.id == star.id)?.last_score else panic("no first game")
    second = star.last_score else panic("no second game")
    expect tab.texts(css("tbody tr > *"))[1..3] == ["{second}", "{star.projection}"]
    tab.click("Bid on {star.name}")
    expect tab.is_visible("Scored {second} last week, and {first + second} this season")
  })
}

test "a claim that a trade has made invalid is marked apart from a fallback, and can be changed"
    with scenarios, test_tabs {
  play(() => {
    Cast { id, bo, cy, .. } = in_week_one()
    (free, own, theirs) =
      (best_free_agents(bo, id), copy desk_of(bo, id).roster, copy desk_of(cy, id).roster)
    bid_on(bo, id, free[0], 80, own[1])
    bid_on(bo, id, free[1], 60, own[0])
    bid_on(bo, id, free[2], 50, own[2])
    bid_on(bo, id, free[3], 40, own[3])
    bid_on(bo, id, free[4], 5)
    make_trade(bo, cy, id, Terms {
      gives: [own[0].id],
      gets: [theirs[0].id, theirs[1].id],
      pays: 30,
    })

    tab = bo.open_tab("/leagues/{id}")
    expect tab.texts(css(".claim .invalid")) == [
      "Invalid: a trade left you only $70",
      "Invalid: a trade took this drop",
      "Invalid: a trade filled your roster",
    ]
    expect tab.texts(css(".claim .warning")) == ["Fallback: wins above could leave only $20"]
    tab.click("Change your claim for {free[1].name}")
    tab.click("Save claim")
    expect tab.is_visible("That athlete isn't on your roster.")
    tab.type("If you win, drop", "{theirs[1].id}")
    tab.click("Save claim")
    expect tab.count(css(".claim .invalid")) == 2

    richer = cy.open_tab("/leagues/{id}")
    expect richer.texts(css(".stats dd"))[..2] == ["$130", "5 of 7"]
    richer.click("Teams")
    expect richer.texts(css(".allowance")).sorted()
      == ["$100 of $100 left", "$130 left", "$70 of $100 left"]
  })
}

test "a manager is warned if a claim's drop would leave a hole in their lineup, and can go ahead"
    with scenarios, test_tabs {
  play(() => {
    Cast { id, bo, .. } = in_week_one()
    passer =
      best_free_agents(bo, id).first_where(it => it.position is :quarterback) else panic("no QB")
    (tab, own) = (bo.open_tab("/leagues/{id}"), copy desk_of(bo, id).roster)
    tab.click("Bid on {passer.name}")
    expect tab.count(css(".lineup")) == 0
    for (dropped, warnings) in [
      (0, List<Text>()),
      (1, ["only 1 RB"]),
      (3, ["only 1 WR"]),
      (5, ["no TE"]),
    ] {
      tab.type("If you win, drop", "{own[dropped].id}")
      expect tab.texts(css(".lineup")) == warnings.map(it => "This would leave you with {it}.")
    }

    tab.type("Your bid", "5")
    tab.click("Place claim")
    expect tab.texts(css(".claim .lineup")) == ["This would leave you with no TE."]
  })
}

test "a manager with no rivals wins just what their desk foretold, in its order" (wishes: Wishes) {
  opening = league_for_wishes(1, has_computer: false)
  claims = claims_for(opening, wishes.map(wish => Wish { ..wish, person: :bo }))
  foretold = with_claims(opening, claims).desk("Bo").claims.filter(it => it.clash is none)
  expect closed_with(opening, claims, 1).log("Bo").map(move => move.athlete.id)
    == foretold.map(it => it.athlete.id)
}
