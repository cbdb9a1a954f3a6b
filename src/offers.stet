// Offers to trade. Nothing here looks at anyone's claims, or at an offer between two other teams,
// so no answer or refusal can give them away.
import calls
import server/backend { Tx, User }
import ../share/limits { max_traded_athletes, max_weekly_trades }
import ./access { Manager }
import ./game/ledger { Flaw, Trade }
import ./league { Season, Terms, TradeOffer }
import ./state { State }

// The other team, and the week that was on the screen, so that a late call can't land in the next.
pub data Partner { league_id: Text, week: Int, team_id: Text }

// An offer as it was on the screen. Its terms are as its sender sees them.
pub data ShownOffer { partner: Partner, number: Int, terms: Terms }

export mutation make(user: User, edit db: State, edit tx: Tx, partner: Partner, terms: Terms) {
  talks = open_talks(db, user, partner, tx.now)
  latest = db.offer_to(talks.manager, partner.team_id)
  if latest is some(offer) and offer.week == partner.week and offer.status is :open {
    fail calls.invalid("You already have an open offer to {talks.name}. Withdraw that one first.")
  }

  talks.check_limit(db.trades_in(partner.league_id, partner.week), partner.team_id)
  if talks.season.ledger.offer_flaw(terms.trade(user.id, partner.team_id)) is some(flaw) {
    fail calls.invalid(talks.explain(flaw))
  }

  number = (latest?.number else 0) + 1
  db.save_offer_to(talks.manager, partner.team_id, TradeOffer { week: partner.week, number, terms })
}

export mutation withdraw(user: User, edit db: State, edit tx: Tx, shown: ShownOffer) {
  manager = open_talks(db, user, shown.partner, tx.now).manager
  offer = still_open(db.offer_to(manager, shown.partner.team_id), shown)
  db.save_offer_to(manager, shown.partner.team_id, TradeOffer { ..offer, status: :withdrawn })
}

export mutation decline(user: User, edit db: State, edit tx: Tx, shown: ShownOffer) {
  manager = open_talks(db, user, shown.partner, tx.now).manager
  offer = still_open(db.offer_from(manager, shown.partner.team_id), shown)
  db.save_offer_from(manager, shown.partner.team_id, TradeOffer { ..offer, status: :declined })
}

// `drops` are the user's own.
export mutation accept(
  user: User,
  edit db: State,
  edit tx: Tx,
  shown: ShownOffer,
  drops: List<Int>,
) {
  Partner { league_id, week, team_id } = shown.partner
  talks = open_talks(db, user, shown.partner, tx.now)
  offer = still_open(db.offer_from(talks.manager, team_id), shown)
  earlier = db.trades_in(league_id, week)
  talks.check_limit(earlier, team_id)
  trade = offer.terms.trade(team_id, user.id, drops)
  var season = talks.season
  if season.ledger.trade_flaw(trade) is some(flaw) { fail calls.invalid(talks.explain(flaw)) }

  season.ledger.exchange(trade)
  db.seasons.put(league_id, season)
  db.trades.put((league_id, week), earlier + [trade])
  db.save_offer_from(talks.manager, team_id, TradeOffer { ..offer, status: :accepted })
}

// How many more a team can complete, after those that were `made` this week.
pub fn trades_left(made: [Trade], team: Str) -> Int {
  max_weekly_trades - made.count(trade => trade.involves(team))
}

// A manager's dealings with the team that has this `name`, while claims are open.
data Talks { manager: Manager, season: Season, name: Text }

fn open_talks(db: State, user: User, partner: Partner, now: Moment) -> Talks {
  manager = access.manager(db, user, partner.league_id)
  season = manager.open_week(partner.week)
  if season.is_locked(now) {
    fail calls.invalid("The deadline has passed, so trading is over for this week.")
  }

  team = db.teams.get((partner.league_id, partner.team_id))
    else fail calls.not_found("That team isn't in this league.")
  if team.is_computer { fail calls.invalid("Computer teams don't trade.") }
  Talks { manager, season, name: team.name }
}

// Returns the saved offer, if it's the one that was shown and hasn't ended.
fn still_open(saved: TradeOffer?, shown: ShownOffer) -> TradeOffer {
  offer = saved else fail calls.not_found("You have no such offer.")
  if offer.week != shown.partner.week { fail calls.invalid("That offer's week has closed.") }
  if offer.number != shown.number or offer.terms != shown.terms {
    fail calls.invalid("That offer has ended, and another has been made since.")
  }

  if offer.status is not :open {
    fail calls.invalid("That offer has already been {offer.status.name}.")
  }

  offer
}

fn Talks.check_limit(self, made: [Trade], partner_id: Str) {
  if trades_left(made, @manager.id) <= 0 {
    fail calls.invalid("You've already completed {max_weekly_trades} trades this week.")
  }

  if trades_left(made, partner_id) <= 0 {
    fail calls.invalid("{@name} has already completed {max_weekly_trades} trades this week.")
  }
}

fn Talks.explain(self, flaw: Flaw) -> Text {
  match flaw {
    :one_team => "You can't trade with yourself."
    :no_athletes => "At least one athlete has to change teams."
    :too_many_athletes => "Each side can only give up to {max_traded_athletes} athletes."
    :both_pay => "Only one side can add dollars."
    :named_twice => "An athlete can only be named once."
    :not_owned(team, athlete) if team == @manager.id => "{@name_of(athlete)} isn't on your roster."
    :not_owned(_, athlete) => "{@name_of(athlete)} doesn't play for {@name}."
    :too_poor(team, left) if team == @manager.id => "You only have ${left} left."
    :too_poor(_, left) => "{@name} has only ${left} left."
    :wrong_drops(team, _) if team != @manager.id =>
      "{@name} would now have to drop a different number of athletes, so ask for a new offer."
    :wrong_drops(_, 0) => "Your roster has room for this trade, so don't drop anyone."
    :wrong_drops(_, needed) =>
      "To stay within the roster limit, drop exactly {needed} of your athletes."
    :given_and_dropped(athlete) => "{@name_of(athlete)} is being traded, so drop someone else."
  }
}

// The id may be anything that a browser sent.
fn Talks.name_of(self, athlete: Int) -> Text {
  @season.athletes.get(athlete)?.name else "That athlete"
}
