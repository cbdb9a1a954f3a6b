// The header, as Chromium lays it out.
import test_tabs { BoundingBox, BrowserTab, css }
import server/scenarios
import ./kit/accounts { joined }
import ./kit/scene { start_season }
import ./league { Name }
import ./leagues
import ./main { play }
import ./state { UserName }
import ./teams

with scenarios, test_tabs

// Opens the Claims screen of a league that has this name, for a manager who has that one.
fn open_league(account_name: UserName, league_name: Name) -> BrowserTab {
  ann = joined("ann", called: account_name)
  id = ann.send(Server.leagues.create(league_name, league_name))
  ann.send(Server.teams.add_computer(id))
  start_season(ann, id)
  ann.open_tab("/leagues/{id}")
}

fn is_inside(part: BoundingBox, whole: BoundingBox) -> Bool {
  whole.x <= part.x
    and part.x + part.width <= whole.x + whole.width
    and whole.y <= part.y
    and part.y + part.height <= whole.y + whole.height
}

// Returns what's wrong with the header at this width.
fn faults_at(tab: BrowserTab, width: Int) -> List<Text> {
  tab.resize(width, 800)
  var faults = List<Text>()
  if tab.overflows_horizontally(css("html")) { faults.push("the page scrolls at {width}") }

  // On a phone, the links are along the bottom of the window.
  (header, window) = (
    tab.bounding_box(css(".shell > header")),
    BoundingBox { x: 0.0, y: 0.0, width: F64(width), height: 800.0 },
  )
  parts = tab.bounding_boxes(css(".brand > *, .shell > header button"))
  link_target = css(".shell > header nav a")
  links = if tab.count(link_target) > 0 { tab.bounding_boxes(link_target) } else { [] }
  if not parts.all(part => is_inside(part, header) and part.width >= 16.0)
      or not links.all(link => is_inside(link, if width > 768 { header } else { window })) {
    faults.push("something sticks out or is squeezed away at {width}")
  }

  boxes = parts + links
  if boxes.any(box => boxes.count(other => other.overlaps(box)) > 1) {
    faults.push("something overlaps at {width}")
  }

  faults
}

test "the header fits a phone, a tablet and a desktop, and each of its buttons works" {
  set_time_limit(5m)
  (account_name, league_name) = each(
    (UserName("Christopher Richardson"), Name("Springfield Sunday League")),
    (UserName("W".repeat(100)), Name("W".repeat(40))),
  )

  play(() => {
    tab = open_league(account_name, league_name)
    for width in [320, 768, 769, 820, 900, 1_024, 1_280] {
      for screen in ["Trades", "Results", "Log", "Teams", "League", "Claims"] {
        expect faults_at(tab, width) == []
        tab.click(css(".shell > header nav a", text: screen))
        expect tab.texts(css(".shell > header [aria-current=page]")) == [screen]
      }
    }

    expect faults_at(tab, 820) == []
    tab.click("Sign out")
    expect tab.is_visible("Welcome")
  })
}

// The first name has the widest character that there is, and the last is drawn from the right.
test "no name that's allowed makes any header stick out, at any width" {
  set_time_limit(5m)
  piece = each("\u{fdfd}", "W", "W ", "🦉", "דנה ")
  play(() => {
    count = piece.char_count()
    tab = open_league(UserName(piece.repeat(100 / count)), Name(piece.repeat(40 / count)))

    // The layout changes just after 768 and at 992.
    widths = List.filled_by(20, i => 320 + i * i * 6) + [768, 769, 991, 992]
    expect widths.flat_map(width => faults_at(tab, width)) == []
    tab.visit("/")
    expect widths.flat_map(width => faults_at(tab, width)) == []
  })
}
