// Making and answering offers to trade, and so making trades. Nothing here looks at anyone's
// claims, or at an offer between two other teams, so no answer or refusal can give them away.
import calls
import server/backend { Tx, User }
import ../share/limits { max_traded_athletes, max_weekly_trades }
import ../share/isolation { isolated }
import ./access { Manager }
import ./game/ledger { Flaw, Side, Trade }
import ./league { OfferStatus, Season, Terms, TradeOffer }
import ./state { State }

// The other team, and the week that was on the screen, so that a late call can't land in the next.
pub data Partner { league_id: Text, week: Int, team_id: Text }

// An offer as it was on the screen. Its terms are as its sender sees them.
pub data ShownOffer { partner: Partner, number: Int, terms: Terms }

export mutation make(user: User, edit db: State, edit tx: Tx, partner: Partner, terms: Terms) {
  spec earlier = (old db).saved_offer(partner.league_id, user.id, partner.team_id)

  // An offer is made just when it's in time, valid, and the only open one to that team.
  claim succeeds
    == (may_deal(old db, user.id, partner, old tx.now)
      and have_trades_left(old db, user.id, partner)
      and not (earlier?.week == partner.week and earlier?.status == :open)
      and (old db).seasons.row(partner.league_id) is some(season)
      and ledger.is_valid_offer(season.ledger, trade_on(terms, user.id, partner.team_id, [])))

  // It's saved as it was made, and reserves nothing.
  claim if succeeds {
    db.saved_offer(partner.league_id, user.id, partner.team_id) is some(offer)
      and offer.terms == terms
      and offer.week == partner.week
      and offer.status is :open
  }

  claim db.differs_only_in_offers(old db)

  talks = open_talks(db, user, partner, tx.now)
  latest = db.offer_to(talks.manager, partner.team_id)
  if latest is some(offer) and offer.phase(talks.season, talks.now) is :open {
    fail calls.invalid("You already have an open offer to {talks.label}. Withdraw that one first.")
  }

  talks.check_limit(db.trades_in(partner.league_id, partner.week), partner.team_id)
  if talks.season.ledger.offer_flaw(terms.trade(user.id, partner.team_id)) is some(flaw) {
    fail calls.invalid(talks.explain(flaw))
  }

  number = (latest?.number else 0) + 1
  db.save_offer_to(talks.manager, partner.team_id, TradeOffer { week: partner.week, number, terms })
}

export mutation withdraw(user: User, edit db: State, edit tx: Tx, shown: ShownOffer) {
  // An offer can be withdrawn just when it's in time, and is open as its sender saw it.
  claim succeeds
    == (may_deal(old db, user.id, shown.partner, old tx.now)
      and has_status(old db, user.id, shown.partner.team_id, shown, :open))
  claim if succeeds {
    has_status(db, user.id, shown.partner.team_id, shown, :withdrawn)
  }

  claim db.differs_only_in_offers(old db)

  talks = open_talks(db, user, shown.partner, tx.now)
  offer = talks.still_open(db.offer_to(talks.manager, shown.partner.team_id), shown)
  db.save_offer_to(talks.manager, shown.partner.team_id, TradeOffer { ..offer, status: :withdrawn })
}

export mutation decline(user: User, edit db: State, edit tx: Tx, shown: ShownOffer) {
  // An offer can be declined just when it's in time, and is open as its receiver saw it.
  claim succeeds
    == (may_deal(old db, user.id, shown.partner, old tx.now)
      and has_status(old db, shown.partner.team_id, user.id, shown, :open))
  claim if succeeds {
    has_status(db, shown.partner.team_id, user.id, shown, :declined)
  }

  claim db.differs_only_in_offers(old db)

  talks = open_talks(db, user, shown.partner, tx.now)
  offer = talks.still_open(db.offer_from(talks.manager, shown.partner.team_id), shown)
  db.save_offer_from(talks.manager, shown.partner.team_id, TradeOffer {
    ..offer,
    status: :declined,
  })
}

// `drops` are the user's own.
export mutation accept(
  user: User,
  edit db: State,
  edit tx: Tx,
  shown: ShownOffer,
  drops: List<Int>,
) {
  spec agreed = trade_on(shown.terms, shown.partner.team_id, user.id, drops)
  spec opening = (old db).seasons.row(shown.partner.league_id)?.ledger

  // An offer is accepted just when it's in time, open as its receiver saw it, and still valid.
  claim succeeds
    == (may_deal(old db, user.id, shown.partner, old tx.now)
      and have_trades_left(old db, user.id, shown.partner)
      and has_status(old db, shown.partner.team_id, user.id, shown, :open)
      and opening is some(books)
      and ledger.is_valid_trade(books, agreed))

  // What was on the receiver's screen then moves, and nothing else does.
  claim if succeeds {
    opening is some(before)
      and db.seasons.row(shown.partner.league_id) is some(after)
      and ledger.is_exchanged(after.ledger, before, agreed)
  }

  claim if fails { identical(db, old db) }
  claim db.has_claims_of(old db)

  Partner { league_id, week, team_id } = shown.partner
  talks = open_talks(db, user, shown.partner, tx.now)
  offer = talks.still_open(db.offer_from(talks.manager, team_id), shown)
  earlier = db.trades_in(league_id, week)
  talks.check_limit(earlier, team_id)
  trade = offer.terms.trade(team_id, user.id, drops)
  db.seasons.put(league_id, talks.season_after(trade))
  db.trades.put((league_id, week), earlier + [trade])
  db.save_offer_from(talks.manager, team_id, TradeOffer { ..offer, status: :accepted })
}

// How many more a team can complete, after those that were `made` this week.
pub fn trades_left(made: [Trade], team: Str) -> Int {
  max_weekly_trades - made.count(trade => trade.involves(team))
}

// A manager's dealings with another team, while claims are open. `label` is that team's name,
// already isolated for a message.
data Talks { manager: Manager, season: Season, now: Moment, label: Text }

fn open_talks(db: State, user: User, partner: Partner, now: Moment) -> Talks {
  manager = access.manager(db, user, partner.league_id)
  season = manager.open_week(partner.week)
  if season.is_locked(now) {
    fail calls.invalid("The deadline has passed, so trading is over for this week.")
  }

  team = db.teams.get((partner.league_id, partner.team_id))
    else fail calls.not_found("That team isn't in this league.")
  if team.is_computer { fail calls.invalid("Computer teams don't trade.") }
  Talks { manager, season, now, label: isolated(team.name) }
}

// Returns the saved offer, if it's the one that was shown and hasn't ended.
fn Talks.still_open(self, saved: TradeOffer?, shown: ShownOffer) -> TradeOffer {
  offer = saved else fail calls.not_found("You have no such offer.")
  match offer.phase(@season, @now) {
    :bygone => fail calls.invalid("That offer's week has closed.")
    _ if offer.number != shown.number or offer.terms != shown.terms =>
      fail calls.invalid("That offer has ended, and another has been made since.")
    :ended => fail calls.invalid("That offer has already been {offer.status.name}.")
    :lapsed => panic("no talks open once claims have locked")
    :open => offer
  }
}

fn Talks.check_limit(self, made: [Trade], partner_id: Str) {
  if trades_left(made, @manager.id) <= 0 {
    fail calls.invalid("You've already completed {max_weekly_trades} trades this week.")
  }

  if trades_left(made, partner_id) <= 0 {
    fail calls.invalid("{@label} has already completed {max_weekly_trades} trades this week.")
  }
}

fn Talks.season_after(self, trade: Trade) -> Season {
  var season = copy @season
  if season.ledger.trade_flaw(trade) is some(flaw) { fail calls.invalid(@explain(flaw)) }
  season.ledger.exchange(trade)
  season
}

fn Talks.explain(self, flaw: Flaw) -> Text {
  match flaw {
    :one_team => "You can't trade with yourself."
    :no_athletes => "At least one athlete has to change teams."
    :too_many_athletes => "Each side can only give up to {max_traded_athletes} athletes."
    :both_pay => "Only one side can add dollars."
    :named_twice => "An athlete can only be named once."
    :not_owned(team, athlete) if team == @manager.id => "{@name_of(athlete)} isn't on your roster."
    :not_owned(_, athlete) => "{@name_of(athlete)} doesn't play for {@label}."
    :too_poor(team, left) if team == @manager.id => "You only have ${left} left."
    :too_poor(_, left) => "{@label} has only ${left} left."
    :wrong_drops(team, _) if team != @manager.id =>
      "{@label} would now have to drop a different number of athletes, so ask for a new offer."
    :wrong_drops(_, 0) => "Your roster has room for this trade, so don't drop anyone."
    :wrong_drops(_, needed) =>
      "To stay within the roster limit, drop exactly {needed} of your athletes."
    :given_and_dropped(athlete) => "{@name_of(athlete)} is being traded, so drop someone else."
  }
}

// The id may be anything that a browser sent.
fn Talks.name_of(self, athlete: Int) -> Text {
  @season.athletes.get(athlete)?.name else "That athlete"
}

// ## What the claims mean

// The sender gives, pays and drops what they offered, and the receiver what was asked of them.
spec fn trade_on(terms: Terms, sender: Text, receiver: Text, receiver_drops: List<Int>) -> Trade {
  Terms { gives, gets, pays, receives, drops } = terms
  Trade {
    sender: Side { team: sender, gives, pays, drops },
    receiver: Side { team: receiver, gives: gets, pays: receives, drops: receiver_drops },
  }
}

spec fn may_deal(db: State, user_id: Str, partner: Partner, now: Moment) -> Bool {
  season = db.seasons.row(partner.league_id) else return false
  if season.deadline is some(deadline) and now >= deadline { return false }
  db.leagues.row(partner.league_id) is not none
    and db.teams.row((partner.league_id, user_id)) is not none
    and db.teams.row((partner.league_id, partner.team_id))?.is_computer == false
    and partner.week == season.week
    and partner.week <= season.last_week
}

spec fn have_trades_left(db: State, user_id: Str, partner: Partner) -> Bool {
  made = db.trades.row((partner.league_id, partner.week)) else return true
  made.count(it => it.sender.team == user_id or it.receiver.team == user_id) < 5
    and made.count(it => it.sender.team == partner.team_id or it.receiver.team == partner.team_id)
      < 5
}

// The latest offer from `sender` to `receiver` is the one that was shown, and has this status.
spec fn has_status(
  db: State,
  sender: Str,
  receiver: Str,
  shown: ShownOffer,
  status: OfferStatus,
) -> Bool {
  db.saved_offer(shown.partner.league_id, sender, receiver)
    == TradeOffer { week: shown.partner.week, number: shown.number, terms: shown.terms, status }
}
