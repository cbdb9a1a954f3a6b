// Proves that no answer or refusal depends on anyone else's claims, pending or failed, or on an
// offer between two others. Nothing calls this code. Each proof makes one call on two States that
// look alike to somebody, and compares what comes of it. Add a case here for each new export that
// takes the State.
import calls { Edit, Seen }
import server/backend { Now, Tx, User }
import ./account
import ./bids { Stake, Target }
import ./commissioner
import ./deadlines
import ./invitations { Invitation, Renewal }
import ./league { Settings, Terms }
import ./leagues { LeagueCard, NewLeague, Overview }
import ./market { Desk }
import ./names { Name }
import ./offers { Partner, ShownOffer }
import ./profiles { Profile }
import ./results { LoggedMove, Report }
import ./seasons { Kickoff, Standing }
import ./state { State }
import ./teams
import ./trades { LoggedTrade, SpoiledClaim, Tray }
import ./weeks { Closing }

// Every method below has to leave the two alike, so no series of calls can tell them apart either.
pub type Worlds { here: State, there: State, viewer_id: Text }
  claim @here.looks_like(@there, @viewer_id)

type Reply<T, E> = answered(T) | refused(E)

fn reply<T, E>(call: fn() -> T fails E) -> Reply<T, E> {
  :answered(call() catch refusal { return :refused(refusal) })
}

// ## Reading

pub type Query =
  | my_name
  | my_leagues
  | invitation(code: Text)
  | overview(league_id: Text)
  | desk(league_id: Text)
  | free_agents(league_id: Text)
  | report(league_id: Text, week: Int?)
  | log(league_id: Text)
  | standings(league_id: Text)
  | tray(league_id: Text)
  | trade_log(league_id: Text)
  | forecast(league_id: Text, terms: Terms)

type Answer =
  | done
  | text(Text)
  | cards(List<LeagueCard>)
  | invitation(Invitation)
  | overview(Overview)
  | desk(Desk?)
  | athletes(List<Profile>)
  | report(Report?)
  | log(List<LoggedMove>)
  | standings(List<Standing>)
  | tray(Tray)
  | forecast(List<SpoiledClaim>)
  | trade_log(List<LoggedTrade>)
  | settings(Settings)

fn Query.run(self, user: User, db: State, now: Now) -> Answer {
  match self {
    :my_name => :text(account.my_name(user, db))
    :my_leagues => :cards(leagues.mine(user, db))
    :invitation(code) => :invitation(invitations.preview(user, db, code))
    :overview(league_id) => :overview(leagues.overview(user, db, league_id))
    :desk(league_id) => :desk(market.desk(user, db, now, league_id))
    :free_agents(league_id) => :athletes(market.free_agents(user, db, league_id))
    :report(league_id, week) => :report(results.report(user, db, league_id, week))
    :log(league_id) => :log(results.log(user, db, league_id))
    :standings(league_id) => :standings(seasons.standings(user, db, league_id))
    :tray(league_id) => :tray(trades.tray(user, db, now, league_id))
    :trade_log(league_id) => :trade_log(trades.log(user, db, league_id))
    :forecast(league_id, terms) => :forecast(trades.forecast(user, db, league_id, terms))
  }
}

// Nothing that a user reads depends on other people's claims or offers, in any week and at any
// time.
pub fn Worlds.answer_alike(self, user: User, now: Now, asked: Query) -> ProofOnly<Bool>
    fails nothing {
  proved require user.id == @viewer_id
  claim result

  here = reply(() => asked.run(user, @here, now))
  there = reply(() => asked.run(user, @there, now))

  // These two read offers, and the search is much shorter if it takes them first.
  prove if asked is :desk(_) { identical(here, there) }
  prove if asked is :tray(_) { identical(here, there) }
  proof_only(identical(here, there))
}

// Someone with no team in a league gets one refusal, whatever their role, and whether or not the
// league exists.
pub fn stranger_is_refused(db: State, user: User, now: Now, asked: Query) -> Bool fails nothing {
  claim result

  league_id = match asked {
    :my_name | :my_leagues | :invitation(_) => return true
    :overview(id) | :desk(id) | :free_agents(id) | :report(id, _) | :log(id) | :standings(id) => id
    :tray(id) | :trade_log(id) | :forecast(id, _) => id
  }

  if db.teams.has((league_id, user.id)) { return true }
  _ = asked.run(user, db, now) catch refusal {
    return refusal is calls.CallError(sent)
      and sent.kind is :not_found
      and sent.message == "That isn't one of your leagues."
  }

  false
}

// ## Bidding

pub type Bidding =
  | place(Target, Stake)
  | change(Target, Edit<Stake>)
  | withdraw(Target, Seen<Stake>)
  | reorder(Target, Int?)

fn Bidding.run(self, user: User, edit db: State, edit tx: Tx) -> Stake? {
  match self {
    :place(target, stake) => bids.place(user, edit db, edit tx, target, stake)
    :change(target, stake) => return bids.change(user, edit db, edit tx, target, stake)
    :withdraw(target, seen) => bids.withdraw(user, edit db, edit tx, target, seen)
    :reorder(target, before) => bids.reorder(user, edit db, edit tx, target, before)
  }

  none
}

// A manager can't probe for other people's claims with their own.
pub fn Worlds.bid_alike(edit self, user: User, edit tx: Tx, bidding: Bidding) -> ProofOnly<Bool>
    fails nothing {
  proved require user.id == @viewer_id
  claim result

  here = reply(() => bidding.run(user, edit @here, edit tx))
  there = reply(() => bidding.run(user, edit @there, edit tx))
  prove @here.looks_like(@there, @viewer_id) by { cases bidding }
  proof_only(identical(here, there))
}

// To everyone else, it's as if the manager had done nothing.
pub fn bidding_leaves_no_trace(
  edit db: State,
  edit tx: Tx,
  user: User,
  viewer_id: Str,
  bidding: Bidding,
) -> ProofOnly<Bool> fails nothing {
  proved require viewer_id != user.id
  claim result

  _ = reply(() => bidding.run(user, edit db, edit tx))
  proof_only(db.looks_like(old db, viewer_id))
}

// ## Trading

pub type Dealing =
  | make(Partner, Terms)
  | withdraw(ShownOffer)
  | decline(ShownOffer)
  | accept(ShownOffer, drops: List<Int>)

fn Dealing.run(self, user: User, edit db: State, edit tx: Tx) {
  match self {
    :make(partner, terms) => offers.make(user, edit db, edit tx, partner, terms)
    :withdraw(shown) => offers.withdraw(user, edit db, edit tx, shown)
    :decline(shown) => offers.decline(user, edit db, edit tx, shown)
    :accept(shown, drops) => offers.accept(user, edit db, edit tx, shown, drops)
  }
}

spec fn Dealing.involves(self, user: User, team_id: Str) -> Bool {
  user.id == team_id or match self {
    :make(partner, _) => partner.team_id == team_id
    :withdraw(shown) | :decline(shown) | :accept(shown, _) => shown.partner.team_id == team_id
  }
}

// Neither of an offer's managers learns anything by it of the other's claims, or other offers.
pub fn Worlds.deal_alike(edit self, user: User, edit tx: Tx, dealing: Dealing) -> ProofOnly<Bool>
    fails nothing {
  proved require dealing.involves(user, @viewer_id)
  claim result

  prove if dealing is :accept(shown, _) {
    identical(
      @here.saved_offer(shown.partner.league_id, shown.partner.team_id, user.id),
      @there.saved_offer(shown.partner.league_id, shown.partner.team_id, user.id),
    )
  }

  here = reply(() => dealing.run(user, edit @here, edit tx))
  there = reply(() => dealing.run(user, edit @there, edit tx))
  prove identical(here, there) by { cases dealing }
  prove @here.looks_like(@there, @viewer_id) by { cases dealing }
  proof_only(identical(here, there))
}

// Until an offer is accepted, to everyone else it's as if the two had done nothing.
pub fn dealing_leaves_no_trace(
  edit db: State,
  edit tx: Tx,
  user: User,
  viewer_id: Str,
  dealing: Dealing,
) -> ProofOnly<Bool> fails nothing {
  proved require not dealing.involves(user, viewer_id)
  claim result

  outcome = reply(() => dealing.run(user, edit db, edit tx))
  proof_only(
    (dealing is :accept(_, _) and outcome is :answered(_)) or db.looks_like(old db, viewer_id)
  )
}

// ## Running a league
// These are proved for any user, and not just the viewer, so they can't pass a claim on either.

pub type LeagueChange =
  | create(NewLeague)
  | settings(league_id: Text, change: Edit<Settings>)
  | hand_over(league_id: Text, team_id: Text)
  | take_over(league_id: Text, week: Int)
  | delete(league_id: Text)
  | renew_invitation(Renewal)

fn LeagueChange.run(self, user: User, edit db: State, edit tx: Tx) -> Answer {
  match self {
    :create(new_league) => return :text(new_league.save(user, edit db, edit tx))
    :settings(league_id, change) =>
      return :settings(commissioner.change_settings(user, edit db, league_id, change))
    :hand_over(league_id, team_id) =>
      commissioner.hand_over(user, edit db, edit tx, league_id, team_id)
    :take_over(league_id, week) => commissioner.take_over(user, edit db, edit tx, league_id, week)
    :delete(league_id) => commissioner.delete_league(user, edit db, league_id)
    :renew_invitation(renewal) => renewal.save(user, edit db, edit tx)
  }

  :done
}

pub fn Worlds.change_league_alike(
  edit self,
  user: User,
  edit tx: Tx,
  change: LeagueChange,
) -> ProofOnly<Bool> fails nothing {
  claim result

  here = reply(() => change.run(user, edit @here, edit tx))
  there = reply(() => change.run(user, edit @there, edit tx))
  proof_only(identical(here, there))
}

pub type TeamChange =
  | join(code: Text, team_name: Name)
  | add_computer(league_id: Text)
  | rename(league_id: Text, change: Edit<Name>)
  | remove(league_id: Text, team_id: Text)

fn TeamChange.run(self, user: User, edit db: State) -> Answer {
  match self {
    :join(code, team_name) => return :text(invitations.accept(user, edit db, code, team_name))
    :add_computer(league_id) => teams.add_computer(user, edit db, league_id)
    :rename(league_id, change) => return :text(teams.rename(user, edit db, league_id, change))
    :remove(league_id, team_id) => teams.remove(user, edit db, league_id, team_id)
  }

  :done
}

pub fn Worlds.change_team_alike(edit self, user: User, change: TeamChange) -> ProofOnly<Bool>
    fails nothing {
  claim result

  here = reply(() => change.run(user, edit @here))
  there = reply(() => change.run(user, edit @there))
  proof_only(identical(here, there))
}

pub type SeasonChange =
  | start(Kickoff)
  | set_deadline(league_id: Text, week: Int, seen: Seen<Moment?>, deadline: Moment?)

fn SeasonChange.run(self, user: User, edit db: State, edit tx: Tx) {
  match self {
    :start(kickoff) => kickoff.save(user, edit db, edit tx)
    :set_deadline(league_id, week, seen, deadline) =>
      deadlines.set(user, edit db, edit tx, league_id, week, seen, deadline)
  }
}

pub fn Worlds.change_season_alike(
  edit self,
  user: User,
  edit tx: Tx,
  change: SeasonChange,
) -> ProofOnly<Bool> fails nothing {
  claim result

  here = reply(() => change.run(user, edit @here, edit tx))
  there = reply(() => change.run(user, edit @there, edit tx))
  proof_only(identical(here, there))
}

// Whether a week can be closed doesn't depend on anyone's claims. This says nothing of what's
// saved, which is meant to show the winners.
pub fn closing_is_refused_alike(
  edit db: State,
  edit other: State,
  edit tx: Tx,
  user: User,
  viewer_id: Str,
  closing: Closing,
) -> ProofOnly<Bool> fails nothing {
  proved require db.looks_like(other, viewer_id)
  claim result

  here = reply(() => closing.save(user, edit db, edit tx))
  there = reply(() => closing.save(user, edit other, edit tx))
  proof_only(identical(here, there))
}
