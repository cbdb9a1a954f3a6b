// What people may call their accounts, leagues and teams, and how names read on the screen.
import calls { Edit }
import test_tabs { BrowserTab, css }
import server/backend
import server/rules
import server/saved_state
import server/scenarios { TestClient, anonymous, kill, main_host, start }
import ./account
import ./commissioner
import ./invitations
import ./kit/accounts { joined, signed_in }
import ./kit/common { refusal_of }
import ./kit/scene {
  Cast, best_free_agents, bid_on, close_week, code_of, desk_of, in_preseason, in_week_one,
  make_offer, make_trade, start_season,
}
import ./kit/timeline { Timeline }
import ./league { Settings, Team, Terms }
import ./leagues { league_with_id }
import ./main { play }
import ./people
import ./state { database, empty_state }
import ./teams

// ## New names

const hidden = "That name has hidden characters. Type it without them."

// Tries the name in each way that an account, a league or a team gets one, and returns the
// refusals.
fn refusals_of(name: Str, cast: Cast, admin: TestClient) -> List<Text> {
  Cast { id, ann, .. } = cast
  overview = ann.send(Server.leagues.overview(id))
  renaming = Edit.of(overview.settings, Settings { ..overview.settings, name: Name(name) })
  replies = [
    anonymous()
      .post_call(Server.account.join(UserName(name), "di@example.com", "a-password", none)),
    admin.post_call(Server.people.invite(UserName(name), "ed@example.com", :member)),
    ann.post_call(Server.leagues.create(Name(name), "Owls")),
    ann.post_call(Server.commissioner.change_settings(id, renaming)),
    ann.post_call(Server.teams.rename(id, Edit.of(overview.team_name, Name(name)))),
  ]

  replies.filter(reply => reply.status() >= 400).map(reply => reply.text_at("message"))
}

test "no name has a character that controls the text around it, or nothing that can be seen"
    with scenarios {
  set_time_limit(120s)
  play(() => {
    (cast, admin) = (in_week_one(), signed_in("admin"))
    controls = ["Control", "Line_Separator", "Paragraph_Separator", "Bidi_Control", "Deprecated"]
      .flat_map(property => chars_with(property))
      .filter(
        c => unicode.category(c) is :control | :format | :line_separator | :paragraph_separator
      )
      .filter(c => c is not '\u{61c}' | '\u{200e}' | '\u{200f}' | '\u{e0001}')  // These only mark.
    blank = unseen.map(chars => "\u{ad}{chars[0]}{chars[chars.size - 1]}")
    for name in controls.map(c => "A{c}B") + blank {
      expect (name, refusals_of(name, cast, admin)) == (name, List.filled(5, Text(hidden)))
    }
  })
}

test "names in any script are welcome, for accounts, leagues and teams" with scenarios {
  name = each("דנה", "محمد 2", "جغد\u{200c}ها", "José 🦉")
  play(() => {
    expect refusals_of(name, in_week_one(), signed_in("admin")) == []
  })
}

test "an account or a league can't be given a name that's unseen or controls the text around it"
    with scenarios {
  play(() => {
    (cast, admin) = (in_week_one(), signed_in("admin"))
    for name in ["Eve\u{202e}", "\u{2800}", "A\nB"] {
      expect refusals_of(name, cast, admin) == List.filled(5, Text(hidden))
    }

    for address in ["eve@example.com", "eve2@example.com"] {
      admin.send(Server.people.invite("Eve", address, :member))
    }

    expect admin.send(Server.people.list()).count(person => person.name == "Eve") == 2
    expect cast.ann.send(Server.leagues.mine()).map(card => card.name) == ["Sunday League"]
  })
}

// ## Teams' names differ

test "a team can't take another's name with different spaces or blanks, or be just a blank"
    with scenarios {
  play(() => {
    Cast { id, ann, bo, .. } = in_preseason()
    _ = ann.send(Server.teams.rename(id, Edit.of("Owls", "Red Sox")))
    expect joined("Di").send(Server.invitations.accept(code_of(ann, id), "RedSox")) fails e
      and e.message == "Another team has that name."

    start_season(ann, id)
    for name in ["RedSox", "Red  Sox", "R e d s o x", "Red So\u{200a}x", "Red Sox\u{2800}"] {
      expect bo.send(Server.teams.rename(id, Edit.of("Elks", Name(name)))) fails e
        and e.message == "Another team has that name."
    }

    expect bo.send(Server.teams.rename(id, Edit.of("Elks", "\u{2800}"))) fails e
      and e.message.contains("hidden characters")
    expect bo.send(Server.leagues.overview(id)).team_name == "Elks"
    expect bo.send(Server.teams.rename(id, Edit.of("Elks", "Red Sox 2"))) == "Red Sox 2"
    expect ann.send(Server.teams.rename(id, Edit.of("Red Sox", "RedSox"))) == "RedSox"
  })
}

test "two teams that were saved with the same name can each keep it, but not respell it" {
  var db = Timeline.in_preseason().db
  db.teams.put(("L", "Ann"), Team { name: "Red Sox" })
  db.teams.put(("L", "Bo"), Team { name: "RedSox" })
  (id, name) = each(("Ann", Name("Red Sox")), ("Bo", Name("RedSox")))
  user = backend.fake_user(id)
  expect teams.rename(user, edit db, "L", Edit.of(name, name)) == name
  expect teams.rename(user, edit db, "L", Edit.of(name, "RED SOX")) fails calls.CallError(e)
    and e.message == "Another team has that name."
  expect teams.rename(user, edit db, "L", Edit.of(name, "Blue Sox")) == "Blue Sox"
}

// ## Drawn names

type Way = creating | joining | renaming

// Returns whether Bo's team may have the name. Unless he creates the league, it has the Night Owls.
fn may_be_called(name: Str, way: Way) -> Bool {
  var db = empty_state(), tx = saved_state.fake_tx("bo", Moment.epoch())
  (ann, bo) = (backend.fake_user("ann"), backend.fake_user("bo"))
  _ = league_with_id("M", "Night Owls").save(ann, edit db, edit tx)
  if way is :renaming { _ = invitations.accept(bo, edit db, "M", "Elks") }
  refusal = refusal_of(() => {
    _ = match way {
      :creating => league_with_id("N", Name(name)).save(bo, edit db, edit tx)
      :joining => invitations.accept(bo, edit db, "M", Name(name))
      :renaming => Text(teams.rename(bo, edit db, "M", Edit.of("Elks", Name(name))))
    }
  })

  refusal is none
}

fn chars_with(property: Str) -> List<Char> {
  ranges = unicode.property_ranges(property) else panic("there's no such property")
  var found = List<Char>()
  for range in ranges.chunks(2) {
    for code in range[0]..=range[1] { found.push(Char(code)) }
  }

  found
}

// These leave no mark, though Unicode doesn't call them spaces or ignorable: Braille's blank, the
// anchors for annotations and objects, Egyptian joiners and blanks, Khitan's filler and a null
// note.
const blanks =
  "\u{2800}\u{fff9}\u{fffa}\u{fffb}\u{fffc}\u{13430}\u{1343f}\u{13441}\u{13442}\u{16fe4}\u{1d159}"

// Each kind is drawn as often as the others, though nearly all of the characters are ignorables.
const unseen: List<List<Char>> = [
  chars_with("Default_Ignorable_Code_Point"),
  chars_with("White_Space"),
  blanks.chars.list(),
]

data Unseen { kind: u8, pick: u16 }

fn Unseen.char(self) -> Char {
  chars = unseen[Int(@kind) % unseen.size]
  chars[Int(@pick) % chars.size]
}

test "no name passes for another by what can't be seen" (
  extras: List<(u8, Unseen)>,
  is_shouted: Bool,
) {
  var name: Text = "NightOwls"
  for (at, extra) in extras[..min(extras.size, 20)] {
    cut = name.first_bytes(at % 32).size
    name = "{name[..cut]}{extra.char()}{name[cut..]}"
  }

  if is_shouted { name = unicode.upper(name) }
  expect not may_be_called(name, each(:joining, :renaming))
}

test "every name can be seen" (way: Way, extra: Unseen) {
  expect not may_be_called("\u{ad} {extra.char()}", way)
}

test "no single unseen character makes a name, or makes one different" {
  for c in unseen.flat_map(chars => chars) {
    expect not may_be_called("\u{ad}{c}", :joining) and not may_be_called("Night Ow{c}ls", :joining)
  }
}

// The three marks only act as a letter of their script would.
test "no name sets the direction of the text that follows it" (way: Way) {
  for control in chars_with("Bidi_Control") {
    is_mark = control is '\u{61c}' | '\u{200e}' | '\u{200f}'
    expect may_be_called("Rams{control}", way) == is_mark
  }
}

test "names that look different are accepted, in any script" (way: Way) {
  for name in [
    "Night-Owls",
    "Night Owls\u{2801}",
    "Night \u{41e}wls",
    "Night Owls 2",
    "Níght Owls",
    "Night Owls 🦉",
    "🏴\u{200d}☠\u{fe0f}",
    "ינשופים",
    "جغد\u{200c}ها",
  ] {
    expect may_be_called(name, way)
  }
}

// ## Saved names, on the screen

// What one manager calls themselves and their team.
data Called { account: UserName, team: Name }

// Saves these names for Ann, Bo and Cy without testing them, as an older release would have.
fn save_names(cast: Cast, league_name: Name, called: [Called; 3]) {
  ids = [cast.ann, cast.bo, cast.cy].flat_map(manager => {
    manager.send(Server.leagues.overview(cast.id)).teams.filter(it => it.is_mine).map(it => it.id)
  })

  kill()
  main_host().run_function(() => {
    with saved_state.Store = database.open(state.store_options) {
      for i, id in ids {
        database.change(rules.no_caller(), (db, tx) => {
          saved_state.act_as(edit tx, id)
          db.names.put(id, called[i].account)
          db.teams.put((cast.id, id), Team { name: called[i].team })
          if i == 0 {
            _ = db.leagues.update(cast.id, row => { row.settings.name = league_name })
          }
        })
      }
    }
  })

  start([])
}

// Whether a card on Trades has the manager's name, then room for the dot, and then "$19 left".
fn reads_left_to_right(tab: BrowserTab, card: Int) -> Bool {
  (name, left) = (tab.bounding_boxes(css(".manager"))[card], tab.bounding_boxes(css(".left"))[card])
  tab.texts(css(".left"))[card] == "$19 left" and left.x > name.x + name.width + 5.0
}

test "a Hebrew or Arabic name leaves the dollars beside it in their place"
    with scenarios, test_tabs {
  set_time_limit(120s)
  play(() => {
    cast = in_week_one()
    Cast { id, ann, bo, cy } = cast
    save_names(cast, "Sunday League", [
      Called { account: "Ann", team: "Owls" },
      Called { account: "דנה", team: "Elks" },
      Called { account: "محمد 2", team: "Rams" },
    ])

    free = best_free_agents(ann, id)
    bid_on(bo, id, free[0], 81)
    bid_on(cy, id, free[1], 81)
    close_week(ann, id)
    tab = ann.open_tab("/leagues/{id}/trades")
    expect reads_left_to_right(tab, 0) and reads_left_to_right(tab, 1)
  })
}

test "names that an older release saved stay, keep working and garble nothing"
    with scenarios, test_tabs {
  set_time_limit(120s)
  eve = each(
    UserName("Eve\u{202e}"),
    UserName("Eve\u{2069}\u{202e}"),
    UserName("E\u{2029}\u{202e}ve"),
  )
  play(() => {
    cast = in_week_one()
    Cast { id, ann, .. } = cast
    save_names(cast, "Sunday\nLeague", [
      Called { account: "Ann", team: "Red Sox" },
      Called { account: eve, team: "RedSox" },
      Called { account: "\u{2800}", team: "\u{2800}" },
    ])

    bo = signed_in("bo")
    overview = bo.send(Server.leagues.overview(id))
    expect overview.settings.name == "Sunday\nLeague"
    expect overview.teams.map(team => (Text(team.name), team.manager))
      == [("Red Sox", "Ann"), ("RedSox", Text(eve)), ("\u{2800}", "\u{2800}")]

    free = best_free_agents(ann, id)
    bid_on(bo, id, free[0], 81)
    bid_on(ann, id, free[1], 5)
    swap = Terms { gives: [desk_of(ann, id).roster[0].id], gets: [desk_of(bo, id).roster[0].id] }
    make_trade(ann, bo, id, swap)
    close_week(ann, id)
    expect desk_of(ann, id).left == 95
    expect reads_left_to_right(ann.open_tab("/leagues/{id}/trades"), 0)
  })
}

test "a league that was saved with a line break keeps its name while other settings change"
    with scenarios, test_tabs {
  set_time_limit(120s)
  play(() => {
    cast = in_preseason()
    save_names(cast, "Sunday\nLeague", [
      Called { account: "Ann", team: "Owls" },
      Called { account: "Bo", team: "Elks" },
      Called { account: "Cy", team: "Rams" },
    ])

    tab = cast.ann.open_tab("/leagues/{cast.id}/settings")

    // Measuring has this run in Chromium, whose fields can't hold a line break.
    expect not tab.overflows_horizontally(css("main"))
    tab.type("Allowance for the season, in dollars", "250")
    tab.click("Save settings")
    expect cast.ann.send(Server.leagues.overview(cast.id)).settings
      == Settings { name: "Sunday\nLeague", allowance: 250 }
    tab.type("League name", "Eve\u{202e}")
    tab.click("Save settings")
    expect tab.is_visible(hidden) and tab.attribute("League name", "aria-invalid") == "true"
  })
}

// ## Every screen

// A browser reorders nothing across U+2068 and U+2069, so long as no control is between them. Every
// name in the scene has דנ in it, so this fails unless one is shown, and each is set apart like
// that.
fn expect_names_set_apart(tab: BrowserTab) {
  shown = [tab.title()] + tab.texts(css("body, select"))
  expect shown.any(text => text.contains("דנ"))
  for text in shown {
    var outside = "", is_inside = false
    for c in text.chars {
      if c == (if is_inside { '\u{2069}' } else { '\u{2068}' }) {
        is_inside = not is_inside
      } else {
        expect c is not '\u{2028}'..='\u{202e}' | '\u{2066}'..='\u{2069}'
        if not is_inside { outside.push_char(c) }
      }
    }

    expect not is_inside and not outside.contains("דנ")
  }
}

fn click_and_check(tab: BrowserTab, targets: [Text]) {
  for target in targets {
    tab.click(target)
    expect_names_set_apart(tab)
  }
}

// The second ending would break out of anything that only wrapped the name.
test "every name is set apart from the words and figures around it, on every screen"
    with scenarios, test_tabs {
  set_time_limit(120s)
  ending = each("", "\u{2069}\u{202e}")
  play(() => {
    cast = in_preseason()
    Cast { id, ann, bo, cy } = cast
    called = ["א", "ב", "ג"].map(first => Called {
      account: UserName("{first}דנה{ending}"),
      team: Name("{first}דני{ending}"),
    })

    save_names(cast, Name("דנים{ending}"), [called[0], called[1], called[2]])
    (bos, cys) = (called[1].team, called[2].team)
    expect_names_set_apart(signed_in("admin").open_tab("/people"))
    tab = ann.open_tab("/join/{code_of(ann, id)}")
    expect_names_set_apart(tab)
    tab.visit("/")
    expect_names_set_apart(tab)
    click_and_check(tab, [
      css(".league-card"),
      "Remove {bos}",
      "Cancel",
      "League",
      "Hand over",
      "Cancel",
    ])

    // Ann loses one claim to a higher bid, and has an offer from Bo and one from Cy.
    start_season(ann, id)
    wanted = copy best_free_agents(ann, id)[0]
    bid_on(bo, id, wanted, 81)
    bid_on(ann, id, wanted, 5)
    close_week(ann, id)
    for sender in [copy bo, copy cy] {
      _ = make_offer(sender, ann, id, Terms { gives: [desk_of(sender, id).roster[0].id] })
    }

    tab.visit("/leagues/{id}")
    expect tab.count(css(".offer-notice")) == 1
    expect_names_set_apart(tab)
    click_and_check(tab, ["Trades", "Review the offer from {cys}", "Accept the trade"])
    tab.click("Make an offer to {bos}")
    tab.click("Give {desk_of(ann, id).roster[1].name}")
    tab.type("Dollars you get", "20")
    click_and_check(tab, ["Send offer"])
    expect tab.screen().contains("has only $19 left.")
    tab.type("Dollars you get", "19")
    click_and_check(tab, [
      "Send offer",
      "Results",
      "Teams",
      "Log",
      css("button:not(th *)", text: "Team"),
    ])

    for _ in 2..=14 { close_week(ann, id) }
    tab.visit("/leagues/{id}")
    expect tab.has_text(css("h1"), "Champions")
    expect_names_set_apart(tab)
  })
}
