// The Trades screen, against the real server.
import test_tabs { css }
import server/scenarios { becomes_true, wait }
import ./kit/common { in_march }
import ./kit/scene {
  Cast, best_free_agents, bid_on, desk_of, in_preseason, in_week_one, make_offer, make_trade,
  set_deadline, start_season,
}
import ./league { Terms }
import ./main { play }
import ./offers
import ./teams
import ./trades

with scenarios, test_tabs

// A new roster is listed as QB, RB, RB, WR, WR, TE.

test "a manager is warned about their lineup and claims, makes an offer and withdraws it" {
  play(() => {
    Cast { id, bo, cy, .. } = in_week_one()
    (own, theirs) = (copy desk_of(bo, id).roster, copy desk_of(cy, id).roster)
    free = best_free_agents(bo, id)
    bid_on(bo, id, free[0], 80, own[4])
    bid_on(bo, id, free[1], 20, own[0])
    bid_on(bo, id, free[2], 10)
    tab = bo.open_tab("/leagues/{id}")
    tab.click("Trades")
    tab.click("Make an offer to Rams")
    tab.click("Give {own[0].name}")
    tab.click("Get {theirs[0].name}")
    tab.type("Dollars you give", "30")
    warnings: List<Text> = [
      "$80 on {free[0].name}, as you'd have only $70 left",
      "$20 on {free[1].name}, as its drop would be gone",
    ]
    expect tab.texts(css(".spoiled li")) == warnings and tab.count(css(".lineup")) == 0

    tab.press_in("Dollars you give", "enter")
    expect cy.send(Server.trades.tray(id)).waiting == []

    tab.click("Get {theirs[0].name}")
    for athlete in theirs[1..3] { tab.click("Get {athlete.name}") }
    expect tab.texts(css(".lineup")) == ["This would leave you with no QB."]
    expect tab.texts(css(".spoiled li"))
      == warnings + ["$10 on {free[2].name}, as your roster would be full"]
    tab.click("Send offer")
    expect tab.texts(css(".offer-status")) == ["Waiting"]
    expect tab.texts(css(".terms dt, .terms strong"))
      == ["You give", own[0].name, "$30", "You get", theirs[1].name, theirs[2].name]

    wait(1s)
    tab.click("Withdraw your offer to Rams")
    expect tab.texts(css(".offer-status")) == ["Withdrawn"]
    expect cy.send(Server.trades.tray(id)).waiting == []
  })
}

test "a mistake in an offer is explained, and a sender names just the drops that are needed" {
  play(() => {
    Cast { id, bo, cy, .. } = in_week_one()
    (own, theirs) = (copy desk_of(bo, id).roster, copy desk_of(cy, id).roster)
    tab = bo.open_tab("/leagues/{id}/trades")
    tab.click("Make an offer to Rams")
    for athlete in theirs[..2] { tab.click("Get {athlete.name}") }
    for (typed, reason) in [
      ("1001", "Enter whole dollars, from $0 to $1,000."),
      ("101", "Rams has only $100 left."),
      ("5", "To stay within the roster limit, drop exactly 1 of your athletes."),
    ] {
      tab.type("Dollars you get", typed)
      tab.click("Send offer")
      expect tab.is_visible(reason)
      wait(1s)
    }

    tab.click("Drop {own[5].name}")
    expect tab.texts(css(".lineup")) == ["This would leave you with no TE."]
    is_needed = each(true, false)
    if not is_needed { tab.click("Get {theirs[1].name}") }
    tab.click("Send offer")
    expect cy.send(Server.trades.tray(id)).waiting[0].shown.terms
      == if is_needed {
        Terms { gets: [theirs[0].id, theirs[1].id], receives: 5, drops: [own[5].id] }
      } else {
        Terms { gets: [theirs[0].id], receives: 5 }
      }
  })
}

test "an offer that's being written keeps its terms if another trade takes one of its athletes" {
  play(() => {
    Cast { id, ann, bo, cy } = in_week_one()
    (own, wanted) = (copy desk_of(bo, id).roster[0], copy desk_of(cy, id).roster[0])
    tab = bo.open_tab("/leagues/{id}/trades")
    tab.click("Make an offer to Rams")
    tab.click("Give {own.name}")
    tab.click("Get {wanted.name}")
    make_trade(cy, ann, id, Terms { gives: [wanted.id] })
    wait(5s)
    tab.click("Send offer")
    expect tab.is_visible("{wanted.name} doesn't play for Rams.")
      and tab.is_checked("Get {wanted.name}")
  })
}

test "only managers are offered trades, and only while claims are open" {
  play(() => {
    Cast { id, ann, bo, cy } = in_preseason()
    tab = bo.open_tab("/leagues/{id}/trades")
    expect tab.is_visible("Teams can only trade during the season.")
    ann.send(Server.teams.add_computer(id))
    start_season(ann, id)
    set_deadline(ann, id, in_march("01T09:02"))
    _ = make_offer(bo, cy, id, Terms { gives: [desk_of(bo, id).roster[0].id] })
    wait(5s)
    expect tab.texts(css(".sent h3")) == ["Owls", "Rams"]
    expect tab.is_visible("You can complete 5 more trades this week.")

    wait(2m)
    expect becomes_true(5s, () => tab.texts(css(".offer-status")) == ["Lapsed"])
    expect tab.is_disabled("Make an offer to Rams")
  })
}

test "a receiver learns of an offer on Claims, is warned, names a drop and accepts" {
  play(() => {
    Cast { id, ann, bo, cy } = in_week_one()
    (own, theirs) = (copy desk_of(cy, id).roster, copy desk_of(bo, id).roster)
    free = best_free_agents(cy, id)
    bid_on(cy, id, free[0], 80, own[1])
    bid_on(cy, id, free[1], 20, own[5])
    tab = cy.open_tab("/leagues/{id}")
    expect tab.count(css(".offer-notice")) == 0
    _ = make_offer(bo, cy, id, Terms {
      gives: theirs[1..4].map(it => it.id),
      gets: [own[0].id],
      receives: 30,
    })

    expect becomes_true(5s, () => tab.is_visible("You have 1 offer to trade, from Elks."))
    expect ann.open_tab("/leagues/{id}").count(css(".offer-notice")) == 0

    wait(1s)
    tab.click("Go to Trades")
    expect tab.texts(css(".waiting dt, .waiting strong"))
      == ["You give", own[0].name, "$30", "You get", theirs[1].name, theirs[2].name, theirs[3].name]
    tab.click("Review the offer from Elks")
    expect tab.texts(css(".spoiled li")) == ["$80 on {free[0].name}, as you'd have only $70 left"]
    expect tab.texts(css(".drops strong")) == own[1..].map(it => it.name)
    tab.click("Drop {own[5].name}")
    expect tab.texts(css(".spoiled li"))[1..]
      == ["$20 on {free[1].name}, as its drop would be gone"]
    expect tab.texts(css(".lineup")) == ["This would leave you with no QB and no TE."]
    tab.click("Accept the trade")
    expect tab.is_visible("No offer is waiting for you.")
    expect tab.is_visible("You can complete 4 more trades this week.")
    expect desk_of(cy, id).roster.map(it => it.id).sorted()
      == (own[1..5] + theirs[1..4]).map(it => it.id).sorted()
    expect desk_of(cy, id).left == 70 and desk_of(bo, id).left == 130
    expect bo.open_tab("/leagues/{id}/trades").texts(css(".offer-status")) == ["Accepted"]
  })
}

test "both cards for an offer show each athlete's projection, and so does its review" {
  play(() => {
    Cast { id, bo, cy, .. } = in_week_one()
    (bos, cys) = (copy desk_of(bo, id).roster, copy desk_of(cy, id).roster)
    has_drop = each(false, true)
    (gives, gets, drops) = if has_drop {
      (bos[..1], cys[..3], bos[5..])
    } else {
      (bos[..1], cys[..1], bos[..0])
    }

    _ = make_offer(bo, cy, id, Terms {
      gives: gives.map(it => it.id),
      gets: gets.map(it => it.id),
      drops: drops.map(it => it.id),
    })

    sent = (gives + gets + drops).flat_map(it => [copy it.name, "{it.projection} proj."])
    received = (gets + gives + drops).flat_map(it => [copy it.name, "{it.projection} proj."])
    expect bo.open_tab("/leagues/{id}/trades").texts(css(".sent :is(strong, .projection)")) == sent
    tab = cy.open_tab("/leagues/{id}/trades")
    expect tab.texts(css(".waiting :is(strong, .projection)")) == received
    tab.click("Review the offer from Elks")
    expect tab.texts(css("dialog .terms :is(strong, .projection)")) == received
  })
}

test "an offer that's replaced while it's being read isn't accepted" {
  play(() => {
    Cast { id, bo, cy, .. } = in_week_one()
    terms = Terms {
      gives: [desk_of(bo, id).roster[0].id],
      gets: [desk_of(cy, id).roster[0].id],
      pays: 30,
    }

    _ = make_offer(bo, cy, id, terms)
    tab = cy.open_tab("/leagues/{id}/trades")
    tab.click("Review the offer from Elks")
    bo.send(Server.offers.withdraw(bo.send(Server.trades.tray(id)).sent[0].shown))
    _ = make_offer(bo, cy, id, Terms { ..terms, pays: 3 })
    wait(5s)
    tab.click("Accept the trade")
    expect tab.is_visible("That offer has ended, and another has been made since.")
    expect desk_of(cy, id).left == 100

    wait(1s)
    tab.click("Cancel")
    expect tab.texts(css(".waiting strong")).last() == "$3"
    tab.click("Decline the offer from Elks")
    expect bo.open_tab("/leagues/{id}/trades").texts(css(".offer-status")) == ["Declined"]
  })
}

test "a trade happens once, whatever the network does" {
  play(() => {
    Cast { id, bo, cy, .. } = in_week_one()
    _ = make_offer(bo, cy, id, Terms { gets: [desk_of(cy, id).roster[0].id], pays: 30 })
    tab = cy.open_tab("/leagues/{id}/trades")
    tab.click("Review the offer from Elks")
    tab.set_network(each(:lost_request(1), :lost_reply(1), :repeat(5s)))
    tab.click("Accept the trade")
    wait(45s)
    expect desk_of(cy, id).left == 130 and not tab.is_visible("Accept the trade")
  })
}

test "the league's log has everything that a trade moved, before the week closes" {
  play(() => {
    Cast { id, ann, bo, cy } = in_week_one()
    (bos, cys) = (copy desk_of(bo, id).roster, copy desk_of(cy, id).roster)
    shown = make_offer(bo, cy, id, Terms { gives: [bos[0].id, bos[1].id], receives: 30 })
    tab = ann.open_tab("/leagues/{id}/log")
    expect tab.count(css(".trade-log")) == 0
    cy.send(Server.offers.accept(shown, [cys[5].id]))
    make_trade(cy, bo, id, Terms { gives: [cys[0].id] })
    expect becomes_true(5s, () => tab.count(css(".logged-side")) == 4)
    expect tab.is_visible("See 2 trades below")
    expect tab.texts(css(".logged-side > span, .goods strong, .goods .muted")) == [
      "Rams gave", cys[0].name, "Elks gave", "Nothing",
      "Elks gave", bos[0].name, bos[1].name, "Rams gave", "$30", "and dropped", cys[5].name,
    ]
  })
}
