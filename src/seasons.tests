import test_tabs { css }
import server/scenarios
import ./invitations
import ./kit/accounts { joined }
import ./kit/scene {
  Cast, best_free_agents, bid_on, close_week, code_of, desk_of, in_preseason, in_week_one,
  make_offer, make_trade, new_league, standing_of, start_season,
}
import ./league { Terms }
import ./main { play }
import ./offers

// For the kit, which can't see a Kickoff's fields.
pub fn kickoff_with_seed(overview: Overview, seed: Int) -> Kickoff {
  Kickoff { seen: Seen.of(overview), seed }
}

test "the commissioner starts the season, and each team gets a lineup" with scenarios, test_tabs {
  play(() => {
    Cast { id, ann, .. } = in_preseason()
    tab = ann.open_tab("/leagues/{id}")
    tab.click("Start the season")
    tab.click("Start it")
    tab.click("Teams")
    expect tab.texts(css(".priority")) == ["Priority 1", "Priority 2", "Priority 3"]
    expect tab.texts(css(".allowance")) == List.filled(3, Text("$100 of $100 left"))
    expect tab.texts(css(".open-spots")) == List.filled(3, Text("1 open spot"))
    expect Set.of(tab.texts(css(".roster strong"))).size == 18
    expect tab.texts(css(".mine .position")) == ["QB", "RB", "RB", "WR", "WR", "TE"]
    expect tab.texts(css(".mine .roster .number"))
      == standing_of(ann, id).roster.map(athlete => "{athlete.projection} proj.")
  })
}

test "a season starts once, by the commissioner, and then nobody can join" with scenarios {
  play(() => {
    Cast { id, ann, bo, .. } = in_preseason()
    code = code_of(ann, id)
    expect start_season(bo, id) fails e and e.kind is :forbidden
    start_season(ann, id)
    expect start_season(ann, id) fails e and e.message.contains("already started")
    expect joined("Di").send(Server.invitations.accept(code, "Yaks")) fails e
      and e.message.contains("already started")
  })
}

test "a season doesn't start with one team, or with one that wasn't seen" with scenarios {
  play(() => {
    (ann, id) = new_league()
    expect start_season(ann, id) fails e and e.message == "A season needs at least 2 teams."
    alone = ann.send(Server.leagues.overview(id))
    _ = joined("Bo").send(Server.invitations.accept(code_of(ann, id), "Elks"))
    expect ann.send(Server.seasons.start(Seen.of(alone))) fails e and e.code == "changed_elsewhere"
  })
}

test "points add up over the season, and the most wins it" with scenarios, test_tabs {
  play(() => {
    Cast { id, ann, bo, .. } = in_week_one()
    for _ in 1..=14 { close_week(ann, id) }

    // Nobody has a bench, so every point that a team's athletes scored counts.
    totals = bo.send(Server.seasons.standings(id))
      .map(it => { (it.roster.sum(athlete => athlete.season_points), copy it) })
    ranked = totals.sorted_by(((points, _)) => -points)
    tab = bo.open_tab("/leagues/{id}")
    expect tab.has_text(css("h1"), "Champions: {ranked[0].1.team.name}")
    for i, (points, standing) in ranked {
      place = 1 + ranked.count(other => other.0 > points)
      expect tab.texts(css("tbody tr > *"))[6 * i..6 * i + 6] == [
        "{place} {standing.team.name}",
        standing.team.manager,
        "{standing.priority}",
        "$100",
        "{standing.roster.sum(athlete => athlete.last_score else 0)}",
        points.with_commas(),
      ]
    }
  })
}

test "priority is drawn by lot, so any order can come up" with scenarios {
  play(() => {
    Cast { id, ann, .. } = in_preseason()
    overview = ann.send(Server.leagues.overview(id))
    orders = List.filled_by(40, seed => new_season(overview, seed).ledger.priority)
    expect Set.of(orders).size == 6
  })
}

test "an athlete scores for whoever has them once that week's claims are settled" with scenarios {
  play(() => {
    Cast { id, ann, bo, .. } = in_week_one()
    star = copy best_free_agents(bo, id)[0]
    dropped = desk_of(bo, id).roster.first_where(it => it.position == star.position)
    bid_on(bo, id, star, 1, dropped)
    close_week(ann, id)

    standing = standing_of(bo, id)
    signed = standing.roster.first_where(it => it.id == star.id) else panic("the claim failed")
    expect best_free_agents(bo, id)
      .any(it => it.id == dropped?.id and it.last_score != signed.last_score)
    expect standing.points == standing.roster.sum(athlete => athlete.season_points)
  })
}

test "teams that have traded everyone away score nothing, and share their place"
    with scenarios, test_tabs {
  play(() => {
    Cast { id, ann, bo, cy } = in_week_one(roster_limit: 12)
    for _ in 1..=2 {
      make_trade(bo, ann, id, Terms { gives: desk_of(bo, id).roster[..3].map(it => it.id) })
    }

    for _ in 1..=2 {
      shown = make_offer(cy, ann, id, Terms { gives: desk_of(cy, id).roster[..3].map(it => it.id) })
      ann.send(Server.offers.accept(shown, desk_of(ann, id).roster[..3].map(it => it.id)))
    }

    close_week(ann, id)
    expect standing_of(ann, id).place == 1
    expect [copy bo, cy].map(it => standing_of(it, id)).all(it => it.place == 2 and it.points == 0)
    expect bo.open_tab("/leagues/{id}/teams").texts(css(".open-spots"))
      == List.filled(2, Text("12 open spots"))
  })
}
