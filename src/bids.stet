// A manager's own claims for the open week. Nothing here looks at anyone else's, so no answer or
// refusal can give them away.
import calls { Edit, Seen }
import server/backend { Tx, User }
import ./access { Manager }
import ./game/ledger { Bid, Dollars }
import ./league { Season }
import ./state { State }

// Which claim a call is about. It has the week that was on the screen, so that a late call can't
// land in the next one.
pub data Target { league_id: Text, week: Int, athlete: Int }

pub data Offer { amount: Dollars, drop: Int? = none }

pub fn offer_in(bid: Bid) -> Offer { Offer { amount: bid.amount, drop: bid.drop } }

export mutation place(user: User, edit db: State, edit tx: Tx, target: Target, offer: Offer) {
  var sheet = open_sheet(db, user, target, tx.now)
  if sheet.bids.any(bid => bid.athlete == target.athlete) {
    fail calls.invalid("You already have a claim for this athlete. Change that one instead.")
  }

  sheet.bids.push(sheet.valid_bid(target.athlete, offer))
  sheet.save(edit db)
}

export mutation change(
  user: User,
  edit db: State,
  edit tx: Tx,
  target: Target,
  offer: Edit<Offer>,
) -> Offer {
  var sheet = open_sheet(db, user, target, tx.now)
  position = sheet.position_of(target.athlete)
  new_offer = offer.over(offer_in(sheet.bids[position]))
  sheet.bids[position] = sheet.valid_bid(target.athlete, new_offer)
  sheet.save(edit db)
  new_offer
}

export mutation withdraw(
  user: User,
  edit db: State,
  edit tx: Tx,
  target: Target,
  seen: Seen<Offer>,
) {
  var sheet = open_sheet(db, user, target, tx.now)
  withdrawn = sheet.bids.remove(sheet.position_of(target.athlete))
  seen.check_unchanged(offer_in(withdrawn))
  sheet.save(edit db)
}

// Among equal bids, puts this one ahead of the bid for the athlete `before`, or else last.
export mutation reorder(user: User, edit db: State, edit tx: Tx, target: Target, before: Int?) {
  var sheet = open_sheet(db, user, target, tx.now)
  moved = sheet.bids.remove(sheet.position_of(target.athlete))
  position = sheet.bids.find_where(bid => bid.athlete == before) else sheet.bids.size
  sheet.bids.insert(position, moved)
  sheet.save(edit db)
}

// A manager's bids for a week, while they're being changed.
data Sheet { manager: Manager, season: Season, bids: List<Bid> }

fn open_sheet(db: State, user: User, target: Target, now: Moment) -> Sheet {
  manager = access.manager(db, user, target.league_id)
  season = manager.open_week(target.week)
  if season.is_locked(now) {
    fail calls.invalid("The deadline has passed, so claims are locked.")
  }

  bids = db.own_bids(manager, season.week)
  Sheet { manager, season, bids }
}

fn Sheet.position_of(self, athlete: Int) -> Int {
  @bids.find_where(bid => bid.athlete == athlete)
    else fail calls.not_found("You no longer have a claim for this athlete.")
}

// A bid has to be one that could win if it were the manager's only one.
fn Sheet.valid_bid(self, athlete: Int, offer: Offer) -> Bid {
  wanted = @season.athletes.get(athlete) else fail calls.not_found("There's no such athlete.")
  bid = Bid { team: @manager.id, athlete, amount: offer.amount, drop: offer.drop }
  obstacle = @season.ledger.obstacle(bid) else return bid
  fail match obstacle {
    :athlete_taken => calls.invalid("{wanted.name} is already on a roster.")
    :over_allowance(left) => calls.invalid("You only have ${left} left.", field: "amount")
    :drop_gone => calls.invalid("That athlete isn't on your roster.", field: "drop")
    :roster_full => calls.invalid("Your roster is full, so choose someone to drop.", field: "drop")
  }
}

fn Sheet.save(self, edit db: State) {
  db.save_own_bids(@manager, @season.week, highest_first(@bids))
}

// Equal bids keep their order.
fn highest_first(bids: [Bid]) -> List<Bid> { bids.sorted_by(bid => -bid.amount) }
