import test_tabs { css }
import server/scenarios { becomes_true, wait }
import ./invitations
import ./kit/accounts { joined }
import ./kit/scene {
  Cast, close_week, code_of, desk_of, in_preseason, in_week_one, standing_of, start_season,
}
import ./leagues
import ./main { play }

test "a season follows the settings, and then only its name can change" with scenarios, test_tabs {
  play(() => {
    Cast { id, ann, bo, .. } = in_preseason()
    tab = ann.open_tab("/leagues/{id}/settings")
    tab.type("Allowance for the season, in dollars", "250")
    tab.type("Weeks in the season", "3")
    tab.type("Most athletes on a roster", "5")
    tab.click("Save settings")
    expect tab.is_visible("Choose a roster limit from 6 to 12.")
    tab.type("Most athletes on a roster", "9")
    tab.click("Save settings")
    expect tab.texts(css(".stats dd")) == ["$250", "9", "3 weeks"]

    start_season(ann, id)
    expect desk_of(bo, id).left == 250 and desk_of(bo, id).roster_limit == 9
    saved = copy ann.send(Server.leagues.overview(id)).settings
    richer = Edit.of(saved, Settings { ..saved, allowance: 999 })
    expect ann.send(Server.commissioner.change_settings(id, richer)) fails e
      and e.message.contains("already started")
    renaming =
      Server.commissioner.change_settings(id, Edit.of(saved, Settings { ..saved, name: "Mondays" }))
    expect bo.send(renaming) fails e and e.kind is :forbidden
    expect ann.send(renaming).name == "Mondays"
    for _ in 1..=3 { close_week(ann, id) }
    expect bo.send(Server.leagues.overview(id)).stage is :over
  })
}

const allowance_field = "Allowance for the season, in dollars"
const roster_field = "Most athletes on a roster"

test "a setting that wasn't saved before the season doesn't stop a league from being renamed"
    with scenarios, test_tabs {
  (field, typed) = each((allowance_field, "200"), (allowance_field, ""), (roster_field, "9"))
  play(() => {
    Cast { id, ann, .. } = in_preseason()
    tab = ann.open_tab("/leagues/{id}/settings")
    tab.type(field, typed)
    start_season(ann, id)
    expect becomes_true(3s, () => not tab.is_visible(field))
    wait(1s)
    tab.type("League name", "Winter League")
    tab.click("Save settings")
    expect ann.send(Server.leagues.overview(id)).settings == Settings { name: "Winter League" }
  })
}

// None leaves a field alone. The rest are valid, out of range, blank or not a number.
type Typing = valid | too_large | blank | words

test "once the season has started, the form saves the name on the screen, and nothing else" (
  typings: [Typing?; 3],
  is_name_typed_early: Bool,
  is_changed_elsewhere: Bool,
) with scenarios, test_tabs {
  set_time_limit(120s)
  play(() => {
    Cast { id, ann, .. } = in_preseason()
    tab = ann.open_tab("/leagues/{id}/settings")
    if is_name_typed_early { tab.type("League name", "Winter League") }
    for i, field in [allowance_field, roster_field, "Weeks in the season"] {
      typing = typings[i] else continue
      tab.type(field, ["9", "5000", "", "many"][Int(typing)])
    }

    var saved = copy ann.send(Server.leagues.overview(id)).settings
    if is_changed_elsewhere {
      changed = Settings { ..saved, allowance: 150, roster_limit: 8, weeks: 3 }
      saved = ann.send(Server.commissioner.change_settings(id, Edit.of(saved, changed)))
    }

    start_season(ann, id)
    wait(4s)
    if not is_name_typed_early { tab.type("League name", "Winter League") }
    tab.click("Save settings")

    // Any form stops once if what it edits has changed since the typing began.
    if is_changed_elsewhere and (is_name_typed_early or typings.any(it => it is not none)) {
      expect tab.has_text(css("form [role=alert]"), "this has changed since you opened it")
      wait(1s)
      tab.click("Save settings")
    }

    expect ann.send(Server.leagues.overview(id)).settings
      == Settings { ..saved, name: "Winter League" }
  })
}

test "a commissioner hands over, and then only their successor closes weeks"
    with scenarios, test_tabs {
  play(() => {
    Cast { id, ann, cy, .. } = in_week_one()
    rams = copy standing_of(cy, id).team.id
    expect cy.send(Server.commissioner.hand_over(id, rams)) fails e and e.kind is :forbidden
    expect ann.send(Server.commissioner.hand_over(id, "nobody")) fails e and e.kind is :not_found

    tab = ann.open_tab("/leagues/{id}/settings")
    tab.type("New commissioner", rams)
    tab.click("Hand over")
    tab.click("Step down")
    expect tab.is_visible("Cy is the commissioner.") and not tab.is_visible("Save settings")
    tab.click("Claims")
    expect not tab.is_visible("Close week 1")
    expect close_week(ann, id) fails e and e.kind is :forbidden
    close_week(cy, id)
  })
}

test "only the commissioner deletes a league, and its teams go with it" with scenarios, test_tabs {
  play(() => {
    Cast { id, ann, bo, .. } = in_preseason()
    expect bo.send(Server.commissioner.delete_league(id)) fails e and e.kind is :forbidden
    tab = ann.open_tab("/leagues/{id}/settings")
    tab.click("Delete this league")
    tab.click("Delete")
    expect tab.address() == "/" and bo.send(Server.leagues.mine()).is_empty()
  })
}

test "a deleted league goes from an open lobby, and its link stops working"
    with scenarios, test_tabs {
  play(() => {
    (ann, bo, cy) = (joined("Ann"), joined("Bo"), joined("Cy"))
    id = ann.send(Server.leagues.create("Sunday League", "circuitbreakers"))
    ann.send(Server.teams.add_computer(id))
    code = code_of(ann, id)
    _ = bo.send(Server.invitations.accept(code, "Elks"))
    lobby = bo.open_tab("/leagues/{id}")
    expect lobby.texts(css(".lobby-teams strong")) == ["circuitbreakers", "Elks", "Tin Titans"]

    ann.send(Server.commissioner.delete_league(id))
    expect becomes_true(2_100ms, () => lobby.is_visible("That isn't one of your leagues."))
    expect cy.open_tab("/join/{code}")
      .is_visible("That invitation doesn't work. Ask the commissioner for a new link.")
  })
}
