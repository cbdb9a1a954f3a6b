// The marks on the page, against the real server.
import test_tabs { BrowserTab, css }
import server/scenarios { TestClient, becomes_true, move_clock, wait }
import ./kit/common { in_march }
import ./kit/scene {
  Cast, best_free_agents, bid_on, close_week, desk_of, in_week_one, make_offer, make_trade,
  set_deadline,
}
import ./league { Terms }
import ./main { play }
import ./offers
import ./profiles { Profile }

with scenarios, test_tabs

fn roster_of(client: TestClient, id: Str) -> List<Profile> { desk_of(client, id).roster }

// The athletes in `place` who have any mark, each with their marks, as in "Abe Stroud In an offer".
fn marked(tab: BrowserTab, place: Str = "main") -> List<Text> {
  tab.texts(css("{place} .marked-athlete:has(.mark)"))
    .map(text => text.words().list()[1..].join(" "))
    .sorted()
}

fn offered(athletes: [Profile]) -> List<Text> {
  athletes.map(athlete => "{athlete.name} In an offer").sorted()
}

fn dropped(athlete: Profile) -> List<Text> { ["{athlete.name} Named as a drop"] }

test "an offer is marked on Teams and Claims, for its two managers alone" {
  play(() => {
    Cast { id, ann, bo, cy } = in_week_one()
    (b1, c1) = (copy roster_of(bo, id)[0], copy roster_of(cy, id)[0])
    _ = make_offer(bo, cy, id, Terms { gives: [b1.id], gets: [c1.id] })
    for (manager, own) in [(copy bo, copy b1), (copy cy, copy c1)] {
      tab = manager.open_tab("/leagues/{id}")
      expect marked(tab) == offered([own])
      tab.click("Teams")
      expect marked(tab) == offered([b1, c1])
    }

    expect marked(ann.open_tab("/leagues/{id}/teams")) == []
  })
}

test "a drop is marked once, and the mark follows the claims that name it" {
  play(() => {
    Cast { id, ann, bo, .. } = in_week_one()
    (own, free) = (roster_of(bo, id), best_free_agents(bo, id))
    bid_on(bo, id, free[0], 10, own[1])
    bid_on(bo, id, free[1], 5, own[1])
    tab = bo.open_tab("/leagues/{id}")
    expect marked(tab) == dropped(own[1])
    expect marked(ann.open_tab("/leagues/{id}/teams")) == []

    tab.click("Withdraw your claim for {free[0].name}")
    expect tab.count(css(".claim")) == 1 and marked(tab) == dropped(own[1])
    tab.click("Change your claim for {free[1].name}")
    tab.type("If you win, drop", "{own[2].id}")
    tab.click("Save claim")
    expect marked(tab) == dropped(own[2])
  })
}

test "the marks of an offer with a drop go without a reload when it's declined" {
  play(() => {
    Cast { id, bo, cy, .. } = in_week_one(roster_limit: 6)
    (own, theirs) = (roster_of(bo, id), roster_of(cy, id))
    shown = make_offer(bo, cy, id, Terms {
      gives: [own[0].id],
      gets: [theirs[0].id, theirs[1].id],
      drops: [own[5].id],
    })

    tab = bo.open_tab("/leagues/{id}/teams")
    expect marked(tab) == offered([own[0], own[5], theirs[0], theirs[1]])
    cy.send(Server.offers.decline(shown))
    expect becomes_true(5s, () => marked(tab) == [])
  })
}

test "the drop of a claim that's too dear after a trade is still marked, but not in the log" {
  play(() => {
    Cast { id, ann, bo, cy } = in_week_one()
    (b2, c1) = (copy roster_of(bo, id)[1], copy roster_of(cy, id)[0])
    bid_on(bo, id, best_free_agents(bo, id)[0], 80, b2)
    make_trade(bo, cy, id, Terms { gets: [c1.id], pays: 30 })
    tab = bo.open_tab("/leagues/{id}")
    expect tab.is_visible("Invalid: a trade left you only $70") and marked(tab) == dropped(b2)

    _ = make_offer(bo, ann, id, Terms { gives: [c1.id] })
    tab.click("Log")
    expect tab.texts(css(".goods strong")).has(c1.name) and tab.count(css(".mark")) == 0
  })
}

test "an open Teams screen loses an offer's marks at the deadline, and a drop's at the close" {
  play(() => {
    Cast { id, ann, bo, cy } = in_week_one()
    (own, c1) = (roster_of(bo, id), copy roster_of(cy, id)[0])
    set_deadline(ann, id, in_march("05T20:00"))
    _ = make_offer(bo, cy, id, Terms { gives: [own[0].id], gets: [c1.id] })
    bid_on(bo, id, best_free_agents(bo, id)[0], 10, own[1])
    move_clock(in_march("05T19:59") - Clock.now())
    tab = bo.open_tab("/leagues/{id}/teams")
    expect marked(tab) == (offered([own[0], c1]) + dropped(own[1])).sorted()

    wait(1m)
    expect becomes_true(5s, () => marked(tab) == dropped(own[1]))
    close_week(ann, id)
    expect becomes_true(5s, () => marked(tab) == [])
  })
}

test "the form for an offer marks both rosters, and a marked athlete can be offered again" {
  play(() => {
    Cast { id, ann, bo, cy } = in_week_one()
    [a1, b1, c1] = [ann, bo, cy].map(who => roster_of(who, id)[0]) else panic("not three")
    _ = make_offer(bo, cy, id, Terms { gives: [b1.id], gets: [c1.id] })
    tab = bo.open_tab("/leagues/{id}/trades")
    tab.click("Make an offer to Owls")
    expect marked(tab, "dialog") == offered([b1])
    tab.click("Give {b1.name}")
    tab.click("Get {a1.name}")
    tab.click("Send offer")
    tab.click("Teams")
    expect marked(tab) == offered([a1, b1, c1])

    tab.click("Trades")
    tab.click("Withdraw your offer to Rams")
    tab.click("Teams")
    expect marked(tab) == offered([a1, b1])

    anns = ann.open_tab("/leagues/{id}/trades")
    anns.click("Make an offer to Elks")
    expect marked(anns, "dialog") == offered([a1, b1])
  })
}

test "a claim's choice of drop is marked, and a marked athlete can still be named and traded" {
  play(() => {
    Cast { id, bo, cy, .. } = in_week_one()
    (b1, c1) = (copy roster_of(bo, id)[0], copy roster_of(cy, id)[0])
    x = copy best_free_agents(bo, id)[0]
    tab = bo.open_tab("/leagues/{id}")
    tab.click("Bid on {x.name}")
    tab.type("Your bid", "10")
    tab.type("If you win, drop", "{b1.id}")
    choice = "QB {b1.name} ({b1.projection} projected)"
    expect tab.texts(css("dialog option"))[1] == choice

    // The form keeps what was chosen when a mark arrives.
    shown = make_offer(bo, cy, id, Terms { gives: [b1.id], gets: [c1.id] })
    expect becomes_true(5s, () => marked_choices(tab) == ["{choice} · In an offer"])
    tab.click("Place claim")
    expect marked(tab) == ["{b1.name} In an offer Named as a drop"]
    tab.click("Change your claim for {x.name}")
    expect marked_choices(tab) == ["{choice} · In an offer · Named as a drop"]

    cy.send(Server.offers.accept(shown, []))
    expect becomes_true(5s, () => marked_choices(tab) == [])
    expect tab.value("If you win, drop") == "{b1.id}"
    expect tab.texts(css("dialog option"))[1] == "QB {b1.name} (no longer yours)"
    tab.click("Cancel")
    expect tab.is_visible("Invalid: a trade took this drop")
    tab.click("Teams")
    expect tab.count(css(".roster strong")) == 18 and marked(tab) == []
  })
}

fn marked_choices(tab: BrowserTab) -> List<Text> {
  tab.texts(css("dialog option")).filter(text => text.contains("·"))
}

test "a trade's choice of drop is marked, for its sender and for its receiver" {
  play(() => {
    Cast { id, ann, bo, cy } = in_week_one()
    (own, theirs) = (roster_of(cy, id), roster_of(bo, id))
    bid_on(cy, id, best_free_agents(cy, id)[0], 10, own[1])
    _ = make_offer(cy, ann, id, Terms { gives: [own[2].id] })
    _ = make_offer(bo, cy, id, Terms { gives: [theirs[0].id, theirs[1].id] })
    expected = (dropped(own[1]) + offered([own[2]])).sorted()
    tab = cy.open_tab("/leagues/{id}/trades")
    tab.click("Make an offer to Elks")
    for athlete in theirs[..2] { tab.click("Get {athlete.name}") }
    expect marked(tab, ".drops") == expected
    tab.click("Cancel")

    tab.click("Review the offer from Elks")
    expect marked(tab, ".drops") == expected
    tab.click("Drop {own[2].name}")
    tab.click("Accept the trade")
    expect not roster_of(cy, id).has(own[2])
  })
}
