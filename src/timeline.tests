// A league whose clock the test sets. A scene's calls take time, so they can't land on an exact
// moment. These call the exports directly, and put each change through `State.rules`.
import calls { Seen }
import server/backend { Tx, User }
import server/saved_state
import ./bids { Offer, Target }
import ./commissioner
import ./deadlines
import ./game/ledger { Dollars, Obstacle }
import ./kit/common { in_march }
import ./league { Season, Terms }
import ./leagues
import ./market { Desk }
import ./offers { Partner, ShownOffer }
import ./seasons { kickoff_with_seed, state_in_preseason }
import ./state { State }
import ./trades { LoggedTrade, Tray }
import ./trading_league { id_of, ids_of }
import ./weeks { closing_from }

pub data Timeline { db: State, now: Moment }

// Ann is the commissioner, and Bo and Cy are managers. The season has just started, on March 1 at
// 09:00.
pub fn new_timeline() -> Timeline {
  var league = Timeline { db: state_in_preseason(), now: in_march("01T09:00") }
  league.change("ann", (user, db, tx) => {
    kickoff_with_seed(leagues.overview(user, db, "L"), 1).save(user, edit db, edit tx)
  })

  league
}

// Ann has set the first deadline, for March 5 at 20:00.
pub fn timeline_with_deadline() -> Timeline {
  var league = new_timeline()
  league.set_deadline("ann", in_march("05T20:00"))
  league
}

pub fn Timeline.change<E>(edit self, who: Str, mutation: fn(User, edit State, edit Tx) fails E) {
  var after = copy @db, tx = saved_state.fake_tx(who, @now)
  mutation(backend.fake_user(who), edit after, edit tx)
  saved_state.run_rules(@db, after, edit tx)
  expect tx.broken_rule is none
  @db = after
}

pub fn Timeline.desk(self, who: Str) -> Desk {
  market.desk(backend.fake_user(who), @db, @now, "L") else panic("no week is open")
}

// Everyone bids on the same athlete, who is the first free agent.
pub fn Timeline.bid(edit self, who: Str, offer: Offer) {
  athlete = market.free_agents(backend.fake_user(who), @db, "L")[0].id
  target = Target { league_id: "L", week: @desk(who).week, athlete }
  @change(who, (user, db, tx) => bids.place(user, edit db, edit tx, target, offer))
}

pub fn Timeline.set_deadline(edit self, who: Str, deadline: Moment?) {
  shown = @desk(who)
  @change(who, (user, db, tx) => {
    deadlines.set(user, edit db, edit tx, "L", shown.week, Seen.of(shown.deadline), deadline)
  })
}

pub fn Timeline.close(edit self, who: Str) {
  closing = closing_from(@desk(who))
  @change(who, (user, db, tx) => closing.save(user, edit db, edit tx))
}

pub fn Timeline.hand_over(edit self, who: Str, successor: Str) {
  @change(who, (user, db, tx) => commissioner.hand_over(user, edit db, edit tx, "L", successor))
}

pub fn Timeline.take_over(edit self, who: Str, week: Int) {
  @change(who, (user, db, tx) => commissioner.take_over(user, edit db, edit tx, "L", week))
}

pub fn Timeline.commissioner(self) -> Text {
  @db.leagues.get("L")?.commissioner_id else panic("the league has gone")
}

// ## Trading

pub fn Timeline.season(self) -> Season { @db.seasons.get("L") else panic("there's no season") }

pub fn Timeline.tray(self, who: Str) -> Tray { trades.tray(backend.fake_user(who), @db, @now, "L") }

// Returns the offer as its receiver is shown it.
pub fn Timeline.offer(edit self, from: Str, to: Str, terms: Terms) -> ShownOffer {
  partner = Partner { league_id: "L", week: @season().week, team_id: to }
  @change(from, (user, db, tx) => offers.make(user, edit db, edit tx, partner, terms))
  @tray(to).waiting.first_where(it => it.sender.team == from)?.shown else panic("it isn't waiting")
}

pub fn Timeline.withdraw_offer(edit self, from: Str, to: Str) {
  shown = @tray(from).sent.first_where(it => it.receiver.team == to)?.shown else panic("no offer")
  @change(from, (user, db, tx) => offers.withdraw(user, edit db, edit tx, shown))
}

pub fn Timeline.decline(edit self, who: Str, shown: ShownOffer) {
  @change(who, (user, db, tx) => offers.decline(user, edit db, edit tx, shown))
}

pub fn Timeline.accept(edit self, who: Str, shown: ShownOffer, drops: Str = "") {
  @change(who, (user, db, tx) => offers.accept(user, edit db, edit tx, shown, ids_of(drops)))
}

pub fn Timeline.trade(edit self, from: Str, to: Str, terms: Terms) {
  shown = @offer(from, to, terms)
  @accept(to, shown)
}

pub fn Timeline.bid_on(edit self, who: Str, athlete: Str, amount: Dollars, drop: Str? = none) {
  target = Target { league_id: "L", week: @season().week, athlete: id_of(athlete) }
  offer = Offer { amount, drop: drop.map(id_of) }
  @change(who, (user, db, tx) => bids.place(user, edit db, edit tx, target, offer))
}

// A team's athletes and dollars, as in "A1 A2 $100".
pub fn Timeline.holdings(self, who: Str) -> Text {
  desk = @desk(who)
  (desk.roster.map(athlete => athlete.name).sorted() + ["${desk.left}"]).join(" ")
}

pub fn Timeline.trade_log(self, who: Str) -> List<LoggedTrade> {
  trades.log(backend.fake_user(who), @db, "L")
}

// The claims that a manager is warned of, by their athletes' names.
pub fn Timeline.forecast(self, who: Str, terms: Terms) -> List<(Text, Obstacle)> {
  trades.forecast(backend.fake_user(who), @db, "L", terms).map(it => (it.athlete, it.obstacle))
}

// Likewise, those that their desk marks as invalid.
pub fn Timeline.invalid_claims(self, who: Str) -> List<(Text, Obstacle)> {
  @desk(who).claims.filter_map(it => (it.athlete.name, try it.invalid))
}

// ## Any series of calls, against a model

type Person = ann | bo | cy

// Each limit in the rules is here, with the hour before it.
const spans = [0h, 1h, 23h, 24h, 71h, 72h, 168h, 335h, 336h, 8_760h, 8_761h]

type Call = set_deadline(span: u8?) | close | hand_over(Person) | take_over | bid

// With no `caller`, it's the commissioner who calls.
data Step { wait: u8?, caller: Person?, call: Call }
type Steps = List<Step> where it.size <= 13  // The season has 14 weeks.

fn span(index: u8) -> Duration { spans[index % spans.size] }

// The rules, as NOTES.md words them. It keeps the time at which the week will be overdue.
data Model {
  commissioner: Person = :ann,
  week: Int = 1,
  deadline: Moment? = none,
  overdue_at: Moment,
  bidders: List<Person> = [],
}

// Returns whether the call is accepted.
fn Model.run(edit self, caller: Person, call: Call, now: Moment) -> Bool {
  has_passed = @deadline is some(at) and at <= now
  if call is not (:take_over | :bid) and caller != @commissioner { return false }
  match call {
    :set_deadline(none) => return @deadline is none
    :set_deadline(some(index)) => {
      ahead = span(index)
      is_forward = @deadline is some(at) and now + ahead < at
      if has_passed or ahead == 0h or ahead > 8_760h or (is_forward and ahead < 24h) {
        return false
      }

      @deadline = now + ahead
      @overdue_at = now + ahead + 72h
    }
    :close => {
      if @deadline is not none and not has_passed { return false }
      while @deadline is some(at) and at < now + 24h { @deadline = at + 168h }
      @overdue_at = @deadline.map(at => at + 72h) else (now + 336h)
      @week += 1
      @bidders.clear()
    }
    :hand_over(successor) => if successor != caller { @appoint(successor, now) }
    :take_over => {
      if caller == @commissioner or now < @overdue_at { return false }
      @appoint(caller, now)
    }
    :bid => {
      if has_passed or @bidders.has(caller) { return false }
      @bidders.push(caller)
    }
  }

  true
}

fn Model.appoint(edit self, successor: Person, now: Moment) {
  @commissioner = successor
  @overdue_at = max(@overdue_at, now + (if @deadline is none { 336h } else { 72h }))
}

fn Timeline.accepts(edit self, who: Str, call: Call) -> Bool {
  desk = @desk(who)
  match call {
    :set_deadline(index) => @set_deadline(who, index.map(it => @now + span(it)))
    :close => @close(who)
    :hand_over(successor) => @hand_over(who, successor.name)
    :take_over => @take_over(who, desk.week)
    :bid => @bid(who, Offer { amount: 0, drop: desk.roster[0].id })
  } catch calls.CallError(_) {
    return false
  }

  true
}

test "deadlines and the job follow the model, and a manager gets the time that was shown" (
  steps: Steps,
) {
  var league = new_timeline(), model = Model { overdue_at: in_march("15T09:00") }
  var promises = List<(Int, Moment)>()  // A week, and until when it has to take bids.
  for step in steps {
    league.now += step.wait.map(span) else 0h
    earlier = league.desk("bo")
    expect earlier.is_overdue == (league.now >= model.overdue_at)
    if earlier.deadline is some(at) { promises.push((earlier.week, min(at, league.now + 24h))) }

    caller = step.caller else model.commissioner
    expect league.accepts(caller.name, step.call) == model.run(caller, step.call, league.now)
    desk = league.desk("bo")
    expect league.commissioner() == model.commissioner.name
    expect desk.week == model.week and desk.deadline == model.deadline
    expect Person.all.all(
      it => league.desk(it.name).claims.size == model.bidders.count(who => who == it)
    )

    for (week, until) in promises {
      if league.now >= until { continue }
      expect desk.week == week and desk.deadline is some(at) and at >= until
    }

    if earlier.is_locked and desk.week == earlier.week {
      expect desk.is_locked and desk.claims == earlier.claims
    }
  }
}
