// Any series of calls about deadlines and the commissioner's job, against a plain model of their
// rules.
import ./kit/common { in_march, refusal_of }
import ./kit/timeline { Timeline, Who }

// Each limit in the rules is here, with the hour before it.
const spans = [0h, 1h, 23h, 24h, 71h, 72h, 168h, 335h, 336h, 8_760h, 8_761h]

type Call = set_deadline(span: u8?) | close | hand_over(Who) | take_over | bid

// With no `caller`, it's the commissioner who calls.
data Step { wait: u8?, caller: Who?, call: Call }
type Steps = List<Step> where it.size <= 13  // The season has 14 weeks.

fn span(index: u8) -> Duration { spans[index % spans.size] }

// The rules, as NOTES.md words them. It keeps the time at which the week will be overdue.
data Model {
  commissioner: Who = :ann,
  week: Int = 1,
  deadline: Moment? = none,
  overdue_at: Moment,
  bidders: List<Who> = [],
}

// Returns whether the call is accepted.
fn Model.run(edit self, caller: Who, call: Call, now: Moment) -> Bool {
  has_passed = @deadline is some(at) and at <= now
  if call is not (:take_over | :bid) and caller != @commissioner { return false }
  match call {
    :set_deadline(none) => return @deadline is none
    :set_deadline(some(index)) => {
      ahead = span(index)
      is_forward = @deadline is some(at) and now + ahead < at
      if has_passed or ahead == 0h or ahead > 8_760h or (is_forward and ahead < 24h) {
        return false
      }

      @deadline = now + ahead
      @overdue_at = now + ahead + 72h
    }
    :close => {
      if @deadline is not none and not has_passed { return false }
      while @deadline is some(at) and at < now + 24h { @deadline = at + 168h }
      @overdue_at = @deadline.map(at => at + 72h) else (now + 336h)
      @week += 1
      @bidders.clear()
    }
    :hand_over(successor) => if successor != caller { @appoint(successor, now) }
    :take_over => {
      if caller == @commissioner or now < @overdue_at { return false }
      @appoint(caller, now)
    }
    :bid => {
      if has_passed or @bidders.has(caller) { return false }
      @bidders.push(caller)
    }
  }

  true
}

fn Model.appoint(edit self, successor: Who, now: Moment) {
  @commissioner = successor
  @overdue_at = max(@overdue_at, now + (if @deadline is none { 336h } else { 72h }))
}

// Everyone bids on the same athlete, who is the first free agent.
fn make_call(edit league: Timeline, who: Str, call: Call) {
  desk = league.desk(who)
  match call {
    :set_deadline(index) => league.set_deadline(who, index.map(it => league.now + span(it)))
    :close => league.close(who)
    :hand_over(successor) => league.hand_over(who, successor.id)
    :take_over => league.take_over(who, desk.week)
    :bid => {
      wanted = copy league.free_agents()[0]
      league.bid_on(who, wanted.name, 0, desk.roster[0].name)
    }
  }
}

test "deadlines and the job follow the model, and a manager gets the time that was shown" (
  steps: Steps,
) {
  var league = Timeline.in_week_one(), model = Model { overdue_at: in_march("15T09:00") }
  var promises = List<(Int, Moment)>()  // A week, and until when it has to take bids.
  for step in steps {
    league.now += step.wait.map(span) else 0h
    earlier = league.desk("Bo")
    expect earlier.is_overdue == (league.now >= model.overdue_at)
    if earlier.deadline is some(at) { promises.push((earlier.week, min(at, league.now + 24h))) }

    caller = step.caller else model.commissioner
    refusal = refusal_of(() => make_call(edit league, caller.id, step.call))
    expect (refusal is none) == model.run(caller, step.call, league.now)
    desk = league.desk("Bo")
    expect league.commissioner_id() == model.commissioner.id
    expect desk.week == model.week and desk.deadline == model.deadline
    expect Who.all.all(
      it => league.desk(it.id).claims.size == model.bidders.count(who => who == it)
    )

    for (week, until) in promises {
      if league.now >= until { continue }
      expect desk.week == week and desk.deadline is some(at) and at >= until
    }

    if earlier.is_locked and desk.week == earlier.week {
      expect desk.is_locked and desk.claims == earlier.claims
    }
  }
}
