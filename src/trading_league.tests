// A league in which every athlete has a short name, for tests of trading. Its calls go through
// `State.rules`, as any Timeline's do.
import calls { CallError }
import error
import ../share/position { Position }
import ./game/athletes { Athlete }
import ./game/ledger { Bid, Dollars, Ledger, Move }
import ./kit/common { in_march }
import ./league { League, Name, RosterLimit, Season, Settings, Team, Terms }
import ./state { empty_state }
import ./timeline { Timeline }

// An athlete's id is their place here.
const names = "A1 A2 A3 A4 A5 A6 B1 B2 B3 B4 B5 B6 C1 C2 C3 C4 C5 C6 X Y Z T1 T2 T3 T4 T5 T6"

const lineup: List<Position> = [
  :quarterback, :running_back, :running_back, :receiver, :receiver, :tight_end,
]

pub fn id_of(name: Str) -> Int {
  names.words().list().find(name) else panic("no such athlete")
}

pub fn ids_of(listed: Str) -> List<Int> { listed.words().list().map(id_of) }

// Ann is the commissioner, and the priority is Ann, Bo, Cy. Each has $100, and the six athletes who
// share their initial. So does Tin, the computer team. X, Y and Z are free, and C2 is a star.
pub fn trading_league(roster_limit: RosterLimit = 7, has_computer: Bool = false) -> Timeline {
  var teams: List<Text> = ["Ann", "Bo", "Cy"]
  if has_computer { teams.push("Tin") }
  var db = empty_state(), ledger = Ledger(100, roster_limit, teams), pool = List<Athlete>()
  for id, name in names.words().list() {
    owner = teams.first_where(team => team[0] == name[0])
    if name[0] == 'T' and owner is none { break }
    position = if owner is none { Position.receiver } else { lineup[name[1] - '1'] }
    pool.push(Athlete {
      name,
      position,
      club: "Dry Fork",
      projection: if name == "C2" { 90 } else { 10 },
    })

    if owner is some(team) {
      pick = Bid { team, athlete: id, amount: 0 }
      if ledger.obstacle(pick) is none { ledger.record(Move { bid: pick }) }
    }
  }

  settings = Settings { name: "Sunday League", roster_limit }
  db.leagues.insert("L", League { commissioner_id: "Ann", invite_code: "code", settings })
  for id in teams {
    db.teams.insert(("L", id), Team { name: Name(id), is_computer: id == "Tin" })
  }

  db.seasons.insert("L", Season { week: 1, last_week: settings.weeks, ledger, athletes: pool })
  Timeline { db, now: in_march("01T09:00") }
}

// Each list of athletes is their names, with spaces between.
pub fn swap(
  gives: Str,
  gets: Str,
  pays: Dollars = 0,
  receives: Dollars = 0,
  drops: Str = "",
) -> Terms {
  Terms { gives: ids_of(gives), gets: ids_of(gets), pays, receives, drops: ids_of(drops) }
}

pub fn refusal_of(call: fn() fails CallError | error.Error) -> Text {
  call() catch CallError(e) { return e.message }
  "It wasn't refused."
}
