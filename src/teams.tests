import tasks
import test_tabs { css }
import unicode
import server/saved_state
import server/scenarios
import ./commissioner
import ./invitations
import ./kit/accounts { joined }
import ./kit/scene { Cast, close_week, code_of, in_preseason, new_league, start_season }
import ./kit/timeline { Timeline }
import ./leagues { league_with_id }
import ./main { play }
import ./results
import ./state { empty_state }

test "a manager renames their team, but not to another's name" with scenarios, test_tabs {
  play(() => {
    Cast { id, bo, .. } = in_preseason()
    tab = bo.open_tab("/leagues/{id}/settings")
    tab.type("Your team's name", "owls")
    tab.click("Rename team")
    expect tab.is_visible("Another team has that name.")
    tab.type("Your team's name", "ELKS")
    tab.click("Rename team")
    tab.click("Lobby")
    expect tab.texts(css(".lobby-teams strong")) == ["ELKS", "Owls", "Rams"]
  })
}

test "before the season, a manager leaves and another is removed" with scenarios, test_tabs {
  play(() => {
    Cast { id, ann, bo, cy } = in_preseason()
    tab = bo.open_tab("/leagues/{id}")
    expect tab.texts(css(".lobby-teams button")) == ["Leave"]
    tab.click("Leave")
    tab.click("Leave it")
    expect tab.address() == "/" and tab.count(css(".league-card")) == 0

    office = ann.open_tab("/leagues/{id}")
    office.click("Remove Rams")
    office.click("Remove team")
    expect office.texts(css(".lobby-teams strong")) == ["Owls"]
    expect cy.send(Server.leagues.overview(id)) fails e and e.kind is :not_found
  })
}

test "nobody removes a rival, the commissioner, or a team that's in a season" with scenarios {
  play(() => {
    Cast { id, ann, bo, .. } = in_preseason()
    [elks, owls, rams] = ann.send(Server.leagues.overview(id)).teams else panic("not three teams")
    expect bo.send(Server.teams.remove(id, rams.id)) fails e and e.message.starts_with("Only the")
    expect ann.send(Server.teams.remove(id, owls.id)) fails e and e.message.starts_with("Hand the")
    start_season(ann, id)
    expect bo.send(Server.teams.remove(id, elks.id)) fails e and e.message.contains("has started")
    expect ann.send(Server.commissioner.delete_league(id)) fails e and e.message.contains("started")
  })
}

test "one person plays against a computer team, which can't be commissioner"
    with scenarios, test_tabs {
  play(() => {
    (ann, id) = new_league()
    tab = ann.open_tab("/leagues/{id}")
    tab.click("Add a computer team")
    expect tab.texts(css(".lobby-teams small")) == ["Computer", "Ann"]
    robot = copy ann.send(Server.leagues.overview(id)).teams[0]
    expect ann.send(Server.commissioner.hand_over(id, robot.id)) fails e
      and e.message == "The commissioner has to be a person."

    start_season(ann, id)
    close_week(ann, id)
    moves = ann.send(Server.results.log(id))
    expect not moves.is_empty() and moves.all(move => move.team == "Circuit Breakers")
  })
}

test "of two people who race for a league's last place, one gets it" with scenarios {
  set_time_limit(120s)
  play(() => {
    ((ann, id), hopefuls) = (new_league(), [joined("Bo"), joined("Cy")])
    for _ in 0..10 { ann.send(Server.teams.add_computer(id)) }
    code = code_of(ann, id)
    replies = simulate(only: [], () => tasks.map_index(2, i => {
      hopefuls[i].post_call(Server.invitations.accept(code, "Team {i}"))
    }))

    expect replies.count(reply => reply.contains("This league is full.")) == 1
    expect ann.send(Server.teams.add_computer(id)) fails e and e.message.contains("is full")
    expect ann.send(Server.leagues.overview(id)).teams.size == 12
  })
}

test "a team can't pass for another in the log" with scenarios {
  play(() => {
    Cast { id, ann, bo, .. } = in_preseason()
    _ = ann.send(Server.teams.rename(id, Edit.of("Owls", "Night Owls")))
    expect bo.send(Server.teams.rename(id, Edit.of("Elks", "Night  Owls"))) fails e
      and e.message == "Another team has that name."
  })
}

test "a team can't take another's name with different spaces or blanks, or be just a blank"
    with scenarios {
  play(() => {
    Cast { id, ann, bo, .. } = in_preseason()
    _ = ann.send(Server.teams.rename(id, Edit.of("Owls", "Red Sox")))
    expect joined("Di").send(Server.invitations.accept(code_of(ann, id), "RedSox")) fails e
      and e.message == "Another team has that name."

    start_season(ann, id)
    for name in ["RedSox", "R e d s o x", "Red So\u{200a}x", "Red Sox\u{2800}"] {
      expect bo.send(Server.teams.rename(id, Edit.of("Elks", Name(name)))) fails e
        and e.message == "Another team has that name."
    }

    expect bo.send(Server.teams.rename(id, Edit.of("Elks", "\u{2800}"))) fails e
      and e.message.contains("hidden characters")
    expect bo.send(Server.leagues.overview(id)).team_name == "Elks"
    expect bo.send(Server.teams.rename(id, Edit.of("Elks", "Red Sox 2"))) == "Red Sox 2"
    expect ann.send(Server.teams.rename(id, Edit.of("Red Sox", "RedSox"))) == "RedSox"
  })
}

test "a team's name can't turn the rest of a sentence backward" with scenarios {
  play(() => {
    Cast { id, cy, .. } = in_preseason()
    expect cy.send(Server.teams.rename(id, Edit.of("Rams", "Rams\u{202e}"))) fails e
      and e.message.contains("hidden characters")
  })
}

test "two teams that were saved with the same name can each keep it, but not respell it" {
  var db = Timeline.in_preseason().db
  db.teams.put(("L", "Ann"), Team { name: "Red Sox" })
  db.teams.put(("L", "Bo"), Team { name: "RedSox" })
  (id, name) = each(("Ann", Name("Red Sox")), ("Bo", Name("RedSox")))
  user = backend.fake_user(id)
  expect rename(user, edit db, "L", Edit.of(name, name)) == name
  expect rename(user, edit db, "L", Edit.of(name, "RED SOX")) fails calls.CallError(e)
    and e.message == "Another team has that name."
  expect rename(user, edit db, "L", Edit.of(name, "Blue Sox")) == "Blue Sox"
}

// ## Drawn names

type Way = creating | joining | renaming

// Returns whether Bo's team may have the name. Unless he creates the league, it has the Night Owls.
fn may_be_called(name: Str, way: Way) -> Bool {
  var db = empty_state(), tx = saved_state.fake_tx("bo", Moment.epoch())
  (ann, bo) = (backend.fake_user("ann"), backend.fake_user("bo"))
  _ = league_with_id("M", "Night Owls").save(ann, edit db, edit tx)
  if way is :renaming { _ = invitations.accept(bo, edit db, "M", "Elks") }
  _ = match way {
    :creating => league_with_id("N", Name(name)).save(bo, edit db, edit tx)
    :joining => invitations.accept(bo, edit db, "M", Name(name))
    :renaming => Text(rename(bo, edit db, "M", Edit.of("Elks", Name(name))))
  } catch _ {
    return false
  }

  true
}

pub fn chars_with(property: Str) -> List<Char> {
  ranges = unicode.property_ranges(property) else panic("there's no such property")
  var found = List<Char>()
  for range in ranges.chunks(2) {
    for code in range[0]..=range[1] { found.push(Char(code)) }
  }

  found
}

// These leave no mark, though Unicode doesn't call them spaces or ignorable: Braille's blank, the
// anchors for annotations and objects, Egyptian joiners and blanks, Khitan's filler and a null
// note.
const blanks =
  "\u{2800}\u{fff9}\u{fffa}\u{fffb}\u{fffc}\u{13430}\u{1343f}\u{13441}\u{13442}\u{16fe4}\u{1d159}"

// Each kind is drawn as often as the others, though nearly all of the characters are ignorables.
pub const unseen: List<List<Char>> = [
  chars_with("Default_Ignorable_Code_Point"),
  chars_with("White_Space"),
  blanks.chars.list(),
]

data Unseen { kind: u8, pick: u16 }

fn Unseen.char(self) -> Char {
  chars = unseen[Int(@kind) % unseen.size]
  chars[Int(@pick) % chars.size]
}

test "no name passes for another by what can't be seen" (
  extras: List<(u8, Unseen)>,
  is_shouted: Bool,
) {
  var name: Text = "NightOwls"
  for (at, extra) in extras[..min(extras.size, 20)] {
    cut = name.first_bytes(at % 32).size
    name = "{name[..cut]}{extra.char()}{name[cut..]}"
  }

  if is_shouted { name = unicode.upper(name) }
  expect not may_be_called(name, each(:joining, :renaming))
}

test "every name can be seen" (way: Way, extra: Unseen) {
  expect not may_be_called("\u{ad} {extra.char()}", way)
}

test "no single unseen character makes a name, or makes one different" {
  for c in unseen.flat_map(chars => chars) {
    expect not may_be_called("\u{ad}{c}", :joining) and not may_be_called("Night Ow{c}ls", :joining)
  }
}

// The three marks only act as a letter of their script would.
test "no name sets the direction of the text that follows it" (way: Way) {
  for control in chars_with("Bidi_Control") {
    is_mark = control is '\u{61c}' | '\u{200e}' | '\u{200f}'
    expect may_be_called("Rams{control}", way) == is_mark
  }
}

test "names that look different are accepted, in any script" (way: Way) {
  for name in [
    "Night-Owls",
    "Night Owls\u{2801}",
    "Night \u{41e}wls",
    "Night Owls 2",
    "Níght Owls",
    "Night Owls 🦉",
    "🏴\u{200d}☠\u{fe0f}",
    "ינשופים",
    "جغد\u{200c}ها",
  ] {
    expect may_be_called(name, way)
  }
}
