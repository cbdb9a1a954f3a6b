// What people may call their accounts and leagues, and how names read on the screen.
import calls { Edit }
import test_tabs { BrowserTab, css }
import server/rules
import server/saved_state
import server/scenarios { TestClient, anonymous, kill, main_host, start, wait }
import ./account { signed_in }
import ./commissioner
import ./league { League, Name, Settings, Team, Terms }
import ./leagues
import ./main { play }
import ./market { best_free_agents, bid_on, desk_of }
import ./offers { make_trade }
import ./people
import ./seasons { Cast, in_week_one, standing_of }
import ./state { UserName, database }
import ./weeks { close_week }

with scenarios, test_tabs

const hidden = "That name has hidden characters. Type it without them."

test "an account or a league can't be given a name that's unseen or controls the text around it" {
  play(() => {
    Cast { id, ann, .. } = in_week_one()
    (admin, saved) = (signed_in("admin"), copy ann.send(Server.leagues.overview(id)).settings)
    for name in ["Eve\u{202e}", "\u{2800}", "A\nB"] {
      joining = Server.account.join(UserName(name), "eve@example.com", "a-password", none)
      expect anonymous().send(joining) fails e and e.message == hidden
      inviting = Server.people.invite(UserName(name), "eve@example.com", :member)
      expect admin.send(inviting) fails e and e.message == hidden
      expect ann.send(Server.leagues.create(Name(name), "Owls")) fails e and e.message == hidden
      renaming = Edit.of(saved, Settings { ..saved, name: Name(name) })
      expect ann.send(Server.commissioner.change_settings(id, renaming)) fails e
        and e.message == hidden
    }

    for address in ["eve@example.com", "eve2@example.com"] {
      admin.send(Server.people.invite("Eve", address, :member))
    }

    expect admin.send(Server.people.list()).count(person => person.name == "Eve") == 2
    expect ann.send(Server.leagues.mine()).map(card => card.name) == ["Sunday League"]
  })
}

// What one manager calls themselves and their team.
data Called { account: UserName, team: Name }

// Saves these names for Ann, Bo and Cy without testing them, as an older release would have.
fn save_names(cast: Cast, league_name: Name, called: [Called; 3]) {
  ids = [cast.ann, cast.bo, cast.cy].map(manager => standing_of(manager, cast.id).team.id)
  kill()
  main_host().run_function(() => {
    with saved_state.Store = database.open(state.store_options) {
      for i, id in ids {
        database.change(rules.no_caller(), (db, tx) => {
          saved_state.act_as(edit tx, id)
          db.names.put(id, called[i].account)
          db.teams.put((cast.id, id), Team { name: called[i].team })
          if i == 0 {
            _ = db.leagues.update(cast.id, row => { row.settings.name = league_name })
          }
        })
      }
    }
  })

  start([])
}

// Whether a card on Trades has the manager's name, then room for the dot, and then "$19 left".
fn reads_left_to_right(tab: BrowserTab, card: Int) -> Bool {
  (name, left) = (tab.bounding_boxes(css(".manager"))[card], tab.bounding_boxes(css(".left"))[card])
  tab.texts(css(".left"))[card] == "$19 left" and left.x > name.x + name.width + 5.0
}

test "a Hebrew or Arabic name leaves the dollars beside it in their place" {
  set_time_limit(120s)
  play(() => {
    cast = in_week_one()
    Cast { id, ann, bo, cy } = cast
    save_names(cast, "Sunday League", [
      Called { account: "Ann", team: "Owls" },
      Called { account: "דנה", team: "Elks" },
      Called { account: "محمد 2", team: "Rams" },
    ])

    free = best_free_agents(ann, id)
    bid_on(bo, id, free[0], 81)
    bid_on(cy, id, free[1], 81)
    close_week(ann, id)
    tab = ann.open_tab("/leagues/{id}/trades")
    expect reads_left_to_right(tab, 0) and reads_left_to_right(tab, 1)
  })
}

test "names that an older release saved stay, keep working and garble nothing" {
  set_time_limit(120s)
  eve = each(
    UserName("Eve\u{202e}"),
    UserName("Eve\u{2069}\u{202e}"),
    UserName("E\u{2029}\u{202e}ve"),
  )
  play(() => {
    cast = in_week_one()
    Cast { id, ann, .. } = cast
    save_names(cast, "Sunday\nLeague", [
      Called { account: "Ann", team: "Red Sox" },
      Called { account: eve, team: "RedSox" },
      Called { account: "\u{2800}", team: "\u{2800}" },
    ])

    bo = signed_in("bo")
    overview = bo.send(Server.leagues.overview(id))
    expect overview.settings.name == "Sunday\nLeague"
    expect overview.teams.map(team => (Text(team.name), team.manager))
      == [("Red Sox", "Ann"), ("RedSox", Text(eve)), ("\u{2800}", "\u{2800}")]

    free = best_free_agents(ann, id)
    bid_on(bo, id, free[0], 81)
    bid_on(ann, id, free[1], 5)
    swap = Terms { gives: [desk_of(ann, id).roster[0].id], gets: [desk_of(bo, id).roster[0].id] }
    make_trade(ann, bo, id, swap)
    close_week(ann, id)
    expect desk_of(ann, id).left == 95
    expect reads_left_to_right(ann.open_tab("/leagues/{id}/trades"), 0)
  })
}
