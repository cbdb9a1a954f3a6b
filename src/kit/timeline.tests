// The same league as scene.tests', with no server or page. Its calls go straight to the exports and
// through `State.rules`, at a time that the test sets. That suits exact moments and generated
// inputs. Start from `Timeline.in_week_one`.
import calls { Edit, Seen }
import server/backend { Tx, User }
import server/saved_state
import ../../share/position { Position }
import ../bids { Stake, Target }
import ../commissioner
import ../deadlines
import ../game/athletes { Athlete }
import ../game/ledger { Bid, Dollars, Ledger, Move, Obstacle }
import ../league { League, RosterLimit, Season, Settings, Team, Terms }
import ../leagues
import ../market { Desk }
import ../offers { Partner, ShownOffer }
import ../profiles { Profile }
import ../results { LoggedMove, Report }
import ../seasons { kickoff_with_seed }
import ../state { State, empty_state }
import ../trades { ListedOffer, LoggedTrade, Tray }
import ../weeks { closing_with_seed }
import ./common { in_march }

// The league's id is "L". A team's id is its manager's name, which each method takes as `who`.
pub data Timeline { db: State, now: Moment }

// For a test that generates its managers.
pub table Who | id: Str {
  ann         | "Ann"
  bo          | "Bo"
  cy          | "Cy"
}

// ## Where to start

// It's March 1 at 09:00. Ann is the commissioner, and manages the Owls. Bo has the Elks, and Cy the
// Rams. A computer team's id is "Tin".
pub fn Timeline.in_preseason(
  roster_limit: RosterLimit = 7,
  has_computer: Bool = false,
) -> Timeline {
  var db = empty_state()
  settings = Settings { name: "Sunday League", roster_limit }
  db.leagues.insert("L", League { commissioner_id: "Ann", invite_code: "code", settings })
  db.teams.insert(("L", "Ann"), Team { name: "Owls" })
  db.teams.insert(("L", "Bo"), Team { name: "Elks" })
  db.teams.insert(("L", "Cy"), Team { name: "Rams" })
  if has_computer {
    db.teams.insert(("L", "Tin"), Team { name: "Tin Titans", is_computer: true })
  }

  Timeline { db, now: in_march("01T09:00") }
}

// The season has just started, with the priority, the athletes and the draft that `seed` gives.
pub fn Timeline.drafted(
  seed: Int,
  roster_limit: RosterLimit = 7,
  has_computer: Bool = false,
) -> Timeline {
  var league = Timeline.in_preseason(roster_limit: roster_limit, has_computer: has_computer)
  league.change("Ann", (user, db, tx) => {
    kickoff_with_seed(leagues.overview(user, db, "L"), seed).save(user, edit db, edit tx)
  })

  league
}

// The season has just started, and the priority is Ann, Bo, Cy and any Tin. Each has $100, and the
// six athletes who share their initial, such as B1 to B6. X, Y and Z are free, and C2 is a star.
pub fn Timeline.in_week_one(roster_limit: RosterLimit = 7, has_computer: Bool = false) -> Timeline {
  var league = Timeline.drafted(1, roster_limit: roster_limit, has_computer: has_computer)
  priority = league.season().ledger.priority.sorted()
  var books = Ledger(100, roster_limit, priority), pool = List<Athlete>()
  for id, name in short_names.words().list() {
    owner = priority.first_where(team => team[0] == name[0])
    if name[0] == 'T' and owner is none { break }
    position = if owner is none { Position.receiver } else { lineup[name[1] - '1'] }
    projection = if name == "C2" { 90 } else { 10 }
    pool.push(Athlete { name, position, club: "Dry Fork", projection })
    if owner is some(team) {
      pick = Bid { team, athlete: id, amount: 0 }
      if books.obstacle(pick) is none { books.record(Move { bid: pick }) }
    }
  }

  league.db.seasons.put("L", Season { ..league.season(), ledger: books, athletes: pool })
  league
}

// This is `in_week_one` once Ann has set the first deadline, for March 5 at 20:00.
pub fn Timeline.with_deadline() -> Timeline {
  var league = Timeline.in_week_one()
  league.set_deadline("Ann", in_march("05T20:00"))
  league
}

// ## The athletes of `in_week_one`

// An athlete's id is their place here.
const short_names = "A1 A2 A3 A4 A5 A6 B1 B2 B3 B4 B5 B6 C1 C2 C3 C4 C5 C6 X Y Z T1 T2 T3 T4 T5 T6"

const lineup: List<Position> = [
  :quarterback, :running_back, :running_back, :receiver, :receiver, :tight_end,
]

pub fn id_of(name: Str) -> Int {
  short_names.words().list().find(name) else panic("no such athlete")
}

fn ids_of(listed: Str) -> List<Int> { listed.words().list().map(id_of) }

// Each list of athletes is their names, with spaces between.
pub fn swap(
  gives: Str,
  gets: Str,
  pays: Dollars = 0,
  receives: Dollars = 0,
  drops: Str = "",
) -> Terms {
  Terms { gives: ids_of(gives), gets: ids_of(gets), pays, receives, drops: ids_of(drops) }
}

// ## Looking

pub fn Timeline.season(self) -> Season { @db.seasons.get("L") else panic("there's no season") }

pub fn Timeline.commissioner_id(self) -> Text {
  @db.leagues.get("L")?.commissioner_id else panic("the league has gone")
}

pub fn Timeline.desk(self, who: Str) -> Desk {
  market.desk(backend.fake_user(who), @db, @now, "L") else panic("no week is open")
}

pub fn Timeline.free_agents(self) -> List<Profile> {
  market.free_agents(backend.fake_user("Ann"), @db, "L")
}

pub fn Timeline.tray(self, who: Str) -> Tray { trades.tray(backend.fake_user(who), @db, @now, "L") }

// It's of the latest week that has closed.
pub fn Timeline.report(self, who: Str) -> Report {
  results.report(backend.fake_user(who), @db, "L", none) else panic("no week has closed")
}

pub fn Timeline.log(self, who: Str) -> List<LoggedMove> {
  results.log(backend.fake_user(who), @db, "L")
}

pub fn Timeline.trade_log(self, who: Str) -> List<LoggedTrade> {
  trades.log(backend.fake_user(who), @db, "L")
}

// A team's athletes and dollars, as in "A1 A2 $100".
pub fn Timeline.holdings(self, who: Str) -> Text {
  desk = @desk(who)
  (desk.roster.map(athlete => athlete.name).sorted() + ["${desk.left}"]).join(" ")
}

// The claims that a manager is warned of, by their athletes' names.
pub fn Timeline.forecast(self, who: Str, terms: Terms) -> List<(Text, Obstacle)> {
  trades.forecast(backend.fake_user(who), @db, "L", terms).map(it => (it.athlete, it.obstacle))
}

// The claims that their desk marks as invalid, in the same form.
pub fn Timeline.invalid_claims(self, who: Str) -> List<(Text, Obstacle)> {
  @desk(who).claims.filter_map(it => (it.athlete.name, try it.invalid))
}

// ## Running the league

// Makes any call. Unlike the store, it keeps what a refused one has edited, for a test to see.
pub fn Timeline.change<E>(edit self, who: Str, mutation: fn(User, edit State, edit Tx) fails E) {
  before = copy @db
  var tx = saved_state.fake_tx(who, @now)
  mutation(backend.fake_user(who), edit @db, edit tx)
  saved_state.run_rules(before, @db, edit tx)
  expect tx.broken_rule is none
}

pub fn Timeline.set_deadline(edit self, who: Str, deadline: Moment?) {
  shown = @desk(who)
  @change(who, (user, db, tx) => {
    deadlines.set(user, edit db, edit tx, "L", shown.week, Seen.of(shown.deadline), deadline)
  })
}

// `seed` decides the games and the computer team's bids.
pub fn Timeline.close(edit self, who: Str, seed: Int = 1) {
  closing = closing_with_seed(@desk(who), seed)
  @change(who, (user, db, tx) => closing.save(user, edit db, edit tx))
}

pub fn Timeline.hand_over(edit self, who: Str, successor: Str) {
  @change(who, (user, db, tx) => commissioner.hand_over(user, edit db, edit tx, "L", successor))
}

pub fn Timeline.take_over(edit self, who: Str, week: Int) {
  @change(who, (user, db, tx) => commissioner.take_over(user, edit db, edit tx, "L", week))
}

// ## Claims
// These take athletes by name, and work in a drafted league too.

pub fn Timeline.bid_on(edit self, who: Str, athlete: Str, amount: Dollars, drop: Str? = none) {
  (target, stake) = (@target(athlete), @stake_of(amount, drop))
  @change(who, (user, db, tx) => bids.place(user, edit db, edit tx, target, stake))
}

pub fn Timeline.change_claim(
  edit self,
  who: Str,
  athlete: Str,
  amount: Dollars,
  drop: Str? = none,
) {
  (target, typed) = (@target(athlete), Edit.of(@shown_stake(who, athlete), @stake_of(amount, drop)))
  @change(who, (user, db, tx) => { _ = bids.change(user, edit db, edit tx, target, typed) })
}

pub fn Timeline.withdraw_claim(edit self, who: Str, athlete: Str) {
  (target, seen) = (@target(athlete), Seen.of(@shown_stake(who, athlete)))
  @change(who, (user, db, tx) => bids.withdraw(user, edit db, edit tx, target, seen))
}

pub fn Timeline.move_claim(edit self, who: Str, athlete: Str, before: Str?) {
  (target, next) = (@target(athlete), before.map(name => @target(name).athlete))
  @change(who, (user, db, tx) => bids.reorder(user, edit db, edit tx, target, next))
}

fn Timeline.target(self, name: Str) -> Target {
  @db.seasons.read("L", season => Target {
    league_id: "L",
    week: season.week,
    athlete: season.athletes.find_where(it => it.name == name) else panic("no such athlete"),
  }) else panic("there's no season")
}

fn Timeline.stake_of(self, amount: Dollars, drop: Str?) -> Stake {
  Stake { amount, drop: drop.map(name => @target(name).athlete) }
}

// With no such claim, it's one that a screen which is behind might show.
fn Timeline.shown_stake(self, who: Str, athlete: Str) -> Stake {
  @desk(who).claims.first_where(it => it.athlete.name == athlete)?.offer else Stake { amount: 0 }
}

// ## Trades

// Returns the offer as its receiver is shown it.
pub fn Timeline.offer(edit self, from: Str, to: Str, terms: Terms) -> ShownOffer {
  partner = Partner { league_id: "L", week: @season().week, team_id: to }
  @change(from, (user, db, tx) => offers.make(user, edit db, edit tx, partner, terms))
  shown_with(from, @tray(to).waiting)
}

pub fn Timeline.withdraw_offer(edit self, from: Str, to: Str) {
  shown = shown_with(to, @tray(from).sent)
  @change(from, (user, db, tx) => offers.withdraw(user, edit db, edit tx, shown))
}

pub fn Timeline.decline(edit self, who: Str, shown: ShownOffer) {
  @change(who, (user, db, tx) => offers.decline(user, edit db, edit tx, shown))
}

pub fn Timeline.accept(edit self, who: Str, shown: ShownOffer, drops: Str = "") {
  @change(who, (user, db, tx) => offers.accept(user, edit db, edit tx, shown, ids_of(drops)))
}

pub fn Timeline.trade(edit self, from: Str, to: Str, terms: Terms) {
  shown = @offer(from, to, terms)
  @accept(to, shown)
}

fn shown_with(partner_id: Str, listed: [ListedOffer]) -> ShownOffer {
  listed.first_where(it => it.shown.partner.team_id == partner_id)?.shown else panic("no offer")
}
