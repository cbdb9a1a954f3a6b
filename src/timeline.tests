// A league whose clock the test sets. A scene's calls take time, so they can't land on an exact
// moment. These call the exports directly, and put each change through `State.rules`.
import calls { Seen }
import server/backend { Tx, User }
import server/saved_state
import ./bids { Offer, Target }
import ./deadlines { in_march }
import ./market { Desk }
import ./seasons { kickoff_with_seed, state_in_preseason }
import ./state { State }
import ./weeks { closing_from }
import ./commissioner
import ./leagues

pub data Timeline { db: State, now: Moment }

// Ann is the commissioner, and Bo and Cy are managers. The season has just started, on March 1 at
// 09:00.
pub fn new_timeline() -> Timeline {
  var league = Timeline { db: state_in_preseason(), now: in_march("01T09:00") }
  league.change("ann", (user, db, tx) => {
    kickoff_with_seed(leagues.overview(user, db, "L"), 1).save(user, edit db, edit tx)
  })

  league
}

// Ann has set the first deadline, for March 5 at 20:00.
pub fn timeline_with_deadline() -> Timeline {
  var league = new_timeline()
  league.set_deadline("ann", in_march("05T20:00"))
  league
}

pub fn Timeline.change<E>(edit self, who: Str, mutation: fn(User, edit State, edit Tx) fails E) {
  var after = copy @db, tx = saved_state.fake_tx(who, @now)
  mutation(backend.fake_user(who), edit after, edit tx)
  saved_state.run_rules(@db, after, edit tx)
  expect tx.broken_rule is none
  @db = after
}

pub fn Timeline.desk(self, who: Str) -> Desk {
  market.desk(backend.fake_user(who), @db, @now, "L") else panic("no week is open")
}

// Everyone bids on the same athlete, who is the first free agent.
pub fn Timeline.bid(edit self, who: Str, offer: Offer) {
  athlete = market.free_agents(backend.fake_user(who), @db, "L")[0].id
  target = Target { league_id: "L", week: @desk(who).week, athlete }
  @change(who, (user, db, tx) => bids.place(user, edit db, edit tx, target, offer))
}

pub fn Timeline.set_deadline(edit self, who: Str, deadline: Moment?) {
  shown = @desk(who)
  @change(who, (user, db, tx) => {
    deadlines.set(user, edit db, edit tx, "L", shown.week, Seen.of(shown.deadline), deadline)
  })
}

pub fn Timeline.close(edit self, who: Str) {
  closing = closing_from(@desk(who))
  @change(who, (user, db, tx) => closing.save(user, edit db, edit tx))
}

pub fn Timeline.hand_over(edit self, who: Str, successor: Str) {
  @change(who, (user, db, tx) => commissioner.hand_over(user, edit db, edit tx, "L", successor))
}

pub fn Timeline.take_over(edit self, who: Str, week: Int) {
  @change(who, (user, db, tx) => commissioner.take_over(user, edit db, edit tx, "L", week))
}

pub fn Timeline.commissioner(self) -> Text {
  @db.leagues.get("L")?.commissioner_id else panic("the league has gone")
}
