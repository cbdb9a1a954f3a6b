// That the page fits its window, as Chromium lays it out.
import calls
import test_tabs { BoundingBox, BrowserTab, css }
import server/scenarios
import ./kit/accounts { joined }
import ./kit/scene {
  Cast, best_free_agents, bid_on, close_week, code_of, desk_of, in_week_one, make_offer, make_trade,
  start_season,
}
import ./league { Terms }
import ./leagues
import ./main { play }
import ./names { Name, UserName }
import ./teams

with scenarios, test_tabs

// ## The header, at every width

// Opens the Claims screen of a league that has this name, for a manager who has that one.
fn open_league(account_name: UserName, league_name: Name) -> BrowserTab {
  ann = joined("ann", called: account_name)
  id = ann.send(Server.leagues.create(league_name, league_name))
  ann.send(Server.teams.add_computer(id))
  start_season(ann, id)
  ann.open_tab("/leagues/{id}")
}

fn is_inside(part: BoundingBox, whole: BoundingBox) -> Bool {
  whole.x <= part.x
    and part.x + part.width <= whole.x + whole.width
    and whole.y <= part.y
    and part.y + part.height <= whole.y + whole.height
}

// Returns what's wrong with the header at this width.
fn faults_at(tab: BrowserTab, width: Int) -> List<Text> {
  tab.resize(width, 800)
  var faults = List<Text>()
  if tab.overflows_horizontally(css("html")) { faults.push("the page scrolls at {width}") }

  // On a phone, the links are along the bottom of the window.
  (header, window) = (
    tab.bounding_box(css(".shell > header")),
    BoundingBox { x: 0.0, y: 0.0, width: F64(width), height: 800.0 },
  )
  parts = tab.bounding_boxes(css(".brand > *, .shell > header button"))
  link_target = css(".shell > header nav a")
  links = if tab.count(link_target) > 0 { tab.bounding_boxes(link_target) } else { [] }
  if not parts.all(part => is_inside(part, header) and part.width >= 16.0)
      or not links.all(link => is_inside(link, if width > 768 { header } else { window })) {
    faults.push("something sticks out or is squeezed away at {width}")
  }

  boxes = parts + links
  if boxes.any(box => boxes.count(other => other.overlaps(box)) > 1) {
    faults.push("something overlaps at {width}")
  }

  faults
}

test "the header fits a phone, a tablet and a desktop, and each of its buttons works" {
  set_time_limit(5m)
  (account_name, league_name) = each(
    (UserName("Christopher Richardson"), Name("Springfield Sunday League")),
    (UserName("W".repeat(100)), Name("W".repeat(40))),
  )

  play(() => {
    tab = open_league(account_name, league_name)
    for width in [320, 768, 769, 820, 900, 1_024, 1_280] {
      for screen in ["Trades", "Results", "Log", "Teams", "League", "Claims"] {
        expect faults_at(tab, width) == []
        tab.click(css(".shell > header nav a", text: screen))
        expect tab.texts(css(".shell > header [aria-current=page]")) == [screen]
      }
    }

    expect faults_at(tab, 820) == []
    tab.click("Sign out")
    expect tab.is_visible("Welcome")
  })
}

// The first name has the widest character that there is, and the last is drawn from the right.
test "no name that's allowed makes any header stick out, at any width" {
  set_time_limit(5m)
  piece = each("\u{fdfd}", "W", "W ", "🦉", "דנה ")
  play(() => {
    count = piece.char_count()
    tab = open_league(UserName(piece.repeat(100 / count)), Name(piece.repeat(40 / count)))

    // The layout changes just after 768 and at 992.
    widths = List.filled_by(20, i => 320 + i * i * 6) + [768, 769, 991, 992]
    expect widths.flat_map(width => faults_at(tab, width)) == []
    tab.visit("/")
    expect widths.flat_map(width => faults_at(tab, width)) == []
  })
}

// ## The screens, on a phone

test "every screen of a league fits a phone, with the longest names" {
  set_time_limit(120s)
  play(() => {
    (ann, longest) = (joined("w".repeat(60)), Name("W".repeat(40)))
    id = ann.send(Server.leagues.create(longest, longest))
    ann.send(Server.teams.add_computer(id))
    tab = ann.open_tab("/")
    tab.resize(390, 800)
    var too_wide = too_wide_of(tab, ["/", "/join/{code_of(ann, id)}", "/leagues/{id}"])

    start_season(ann, id)
    bid_on(ann, id, best_free_agents(ann, id)[0], 100)
    close_week(ann, id)
    sections = ["", "/results", "/log", "/teams", "/settings"]
    too_wide += too_wide_of(tab, sections.map(section => "/leagues/{id}{section}"))
    expect too_wide == []
  })
}

fn too_wide_of(tab: BrowserTab, paths: [Text]) -> List<Text> {
  var found = List<Text>()
  for path in paths {
    tab.visit(path)
    if tab.overflows_horizontally(css("main")) { found.push(path) }
  }

  found
}

test "the longest team name leaves a manager's figures on a phone's screen" {
  play(() => {
    Cast { id, bo, .. } = in_week_one()
    _ = bo.send(Server.teams.rename(id, calls.Edit.of("Elks", Name("W".repeat(40)))))
    tab = bo.open_tab("/leagues/{id}")
    tab.resize(390, 800)
    expect not tab.overflows_horizontally(css(".scoreboard"))
  })
}

test "trading fits a phone, with the longest names" {
  set_time_limit(120s)
  play(() => {
    Cast { id, bo, cy, .. } = in_week_one()
    (elks, rams) = (Name("W".repeat(40)), Name("M".repeat(40)))
    _ = bo.send(Server.teams.rename(id, calls.Edit.of("Elks", elks)))
    _ = cy.send(Server.teams.rename(id, calls.Edit.of("Rams", rams)))
    (own, theirs) =
      (desk_of(bo, id).roster.map(it => it.id), desk_of(cy, id).roster.map(it => it.id))
    make_trade(bo, cy, id, Terms { gives: own[..3], gets: theirs[..3], pays: 30 })
    _ = make_offer(cy, bo, id, Terms { gives: theirs[3..] })
    tab = bo.open_tab("/leagues/{id}")
    tab.resize(390, 800)
    for section in ["", "/log", "/trades"] {
      tab.visit("/leagues/{id}{section}")
      expect not tab.overflows_horizontally(css("main"))
        and not tab.overflows_horizontally(css(".shell nav"))
    }

    for button in ["Review the offer from {rams}", "Make an offer to {rams}"] {
      tab.click(button)
      expect not tab.overflows_horizontally(css("dialog[open]"))
      tab.click("Cancel")
    }
  })
}

test "on a phone, two marks cover no name and make nothing scroll sideways" {
  set_time_limit(120s)
  play(() => {
    Cast { id, bo, cy, .. } = in_week_one()
    (own, free) = (desk_of(bo, id).roster.sorted_by(it => -it.name.size), best_free_agents(bo, id))
    for i in 0..3 { bid_on(bo, id, free[i], 10, own[i]) }
    _ = make_offer(cy, bo, id, Terms {
      gives: desk_of(cy, id).roster[..2].map(it => it.id),
      gets: own[..3].map(it => it.id),
    })

    tab = bo.open_tab("/leagues/{id}")
    tab.resize(320, 700)
    expect_marks_to_fit(tab, "main", 6)
    tab.click("Change your claim for {free[0].name}")
    expect not tab.overflows_horizontally(css("dialog[open]"))
    tab.click("Cancel")
    tab.click("Teams")
    expect_marks_to_fit(tab, "main", 8)
    tab.click("Trades")
    tab.click("Make an offer to Rams")
    expect_marks_to_fit(tab, "dialog[open]", 8)
  })
}

fn expect_marks_to_fit(tab: BrowserTab, place: Str, mark_count: Int) {
  expect not tab.overflows_horizontally(css(place))
  badges = tab.bounding_boxes(css("{place} .mark"))
  expect badges.size == mark_count
  for text in tab.bounding_boxes(css("{place} :is(.marked-athlete strong, .projection)")) {
    expect text.width > 0.0 and not badges.any(badge => badge.overlaps(text))
  }
}
