// A manager's own claims for the open week. Nothing here looks at anyone else's, so no answer or
// refusal can give them away.
import calls { Edit, Seen }
import server/backend { Tx, User }
import ./access { Manager }
import ./game/ledger { Bid, Dollars }
import ./league { Season }
import ./state { State }

// Which claim a call is about. It has the week that was on the screen, so that a late call can't
// land in the next one.
pub data Target { league_id: Text, week: Int, athlete: Int }

// What a claim costs its team if it wins. It has nothing to do with an offer to trade, though the
// calls send it in a field named `offer`, which open pages and scripts rely on.
pub data Stake { amount: Dollars, drop: Int? = none }

pub fn stake_in(bid: Bid) -> Stake { Stake { amount: bid.amount, drop: bid.drop } }

export mutation place(user: User, edit db: State, edit tx: Tx, target: Target, offer: Stake) {
  spec earlier = saved(old db, user, target)
  spec asked = bid_for(user, target, offer)

  // A claim is accepted just when it's in time, valid, and the team's first for that athlete.
  claim succeeds
    == (is_acceptable(old db, target, asked, old tx.now)
      and every bid in earlier { bid.athlete != target.athlete })

  // It's saved as it was made, behind any equal ones.
  claim if succeeds { is_arranged(saved(db, user, target), earlier + [asked]) }

  var sheet = open_sheet(db, user, target, tx.now)
  sheet.add(target.athlete, offer)
  sheet.save(edit db)
}

export mutation change(
  user: User,
  edit db: State,
  edit tx: Tx,
  target: Target,
  offer: Edit<Stake>,
) -> Stake {
  spec typed = stake_after(offer, claim_for(old db, user, target))

  // A change is accepted just when it's in time, valid, and made to the claim as it's saved.
  claim succeeds
    == (typed is some(asked)
      and is_acceptable(old db, target, bid_for(user, target, asked), old tx.now))

  // What was typed takes the old stake's place, and no other claim changes.
  claim if succeeds { typed == result }
  claim if succeeds {
    any was in saved(old db, user, target) {
      was.athlete == target.athlete
        and is_permutation(
          saved(db, user, target) + [was],
          saved(old db, user, target) + [bid_for(user, target, result)],
        )
    }
  }

  var sheet = open_sheet(db, user, target, tx.now)
  new_stake = sheet.revise(target.athlete, offer)
  sheet.save(edit db)
  new_stake
}

export mutation withdraw(
  user: User,
  edit db: State,
  edit tx: Tx,
  target: Target,
  seen: Seen<Stake>,
) {
  // A claim can be withdrawn just when it's in time, and is as the manager saw it.
  claim succeeds
    == (may_bid(old db, user.id, target, old tx.now)
      and is_as_seen(seen, claim_for(old db, user, target)))

  // That claim goes, and no other.
  claim if succeeds {
    any was in saved(old db, user, target) {
      was.athlete == target.athlete
        and is_permutation(saved(db, user, target) + [was], saved(old db, user, target))
    }
  }

  var sheet = open_sheet(db, user, target, tx.now)
  withdrawn = sheet.remove(target.athlete)
  seen.check_unchanged(stake_in(withdrawn))
  prove is_permutation(sheet.bids + [withdrawn], saved(old db, user, target))
  sheet.save(edit db)
  prove is_permutation(saved(db, user, target) + [withdrawn], saved(old db, user, target))
}

// Among equal bids, puts this one ahead of the bid for the athlete `before`, or else last.
export mutation reorder(user: User, edit db: State, edit tx: Tx, target: Target, before: Int?) {
  // A claim can be moved just when it's in time, and its new place is among its equals.
  claim if before != target.athlete {
    succeeds
      == (may_bid(old db, user.id, target, old tx.now)
        and claim_for(old db, user, target) is some(moved)
        and (before is none or any next in saved(old db, user, target) {
          next.athlete == before and next.amount == moved.amount
        }))
  }

  claim is_permutation(saved(db, user, target), saved(old db, user, target))

  var sheet = open_sheet(db, user, target, tx.now)
  sheet.put_before(target.athlete, before)
  sheet.save(edit db)
}

// A manager's bids for a week, while they're being changed.
data Sheet { manager: Manager, season: Season, bids: List<Bid> }

fn open_sheet(db: State, user: User, target: Target, now: Moment) -> Sheet {
  claim if succeeds {
    result.manager.id == user.id
      and result.manager.league_id == target.league_id
      and result.season.week == target.week
      and result.bids == saved(db, user, target)
  }

  manager = access.manager(db, user, target.league_id)
  season = manager.open_week(target.week)
  if season.is_locked(now) {
    fail calls.invalid("The deadline has passed, so claims are locked.")
  }

  bids = db.own_bids(manager, season.week)
  Sheet { manager, season, bids }
}

fn Sheet.add(edit self, athlete: Int, stake: Stake) {
  if @bids.any(bid => bid.athlete == athlete) {
    fail calls.invalid("You already have a claim for this athlete. Change that one instead.")
  }

  @bids.push(@valid_bid(athlete, stake))
}

fn Sheet.revise(edit self, athlete: Int, stake: Edit<Stake>) -> Stake {
  position = @position_of(athlete)
  new_stake = stake.over(stake_in(@bids[position]))
  @bids[position] = @valid_bid(athlete, new_stake)
  new_stake
}

fn Sheet.remove(edit self, athlete: Int) -> Bid { @bids.remove(@position_of(athlete)) }

fn Sheet.put_before(edit self, athlete: Int, before: Int?) {
  moved = @remove(athlete)
  next = before else return @bids.push(moved)
  position = @bids.find_where(bid => bid.athlete == next and bid.amount == moved.amount)
    else fail calls.invalid("Your claims have changed, so this one wasn't moved. Try again.")
  @bids.insert(position, moved)
}

fn Sheet.position_of(self, athlete: Int) -> Int {
  @bids.find_where(bid => bid.athlete == athlete)
    else fail calls.not_found("You no longer have a claim for this athlete.")
}

// A bid has to be one that could win if it were the manager's only one.
fn Sheet.valid_bid(self, athlete: Int, stake: Stake) -> Bid {
  wanted = @season.athletes.get(athlete) else fail calls.not_found("There's no such athlete.")
  bid = Bid { team: @manager.id, athlete, amount: stake.amount, drop: stake.drop }
  obstacle = @season.ledger.obstacle(bid) else return bid
  fail match obstacle {
    :athlete_taken => calls.invalid("{wanted.name} is already on a roster.")
    :on_hold =>
      calls.invalid("{wanted.name} was dropped in a trade, and can't be claimed until next week.")
    :over_allowance(left) => calls.invalid("You only have ${left} left.", field: "amount")
    :drop_gone => calls.invalid("That athlete isn't on your roster.", field: "drop")
    :roster_full => calls.invalid("Your roster is full, so choose someone to drop.", field: "drop")
  }
}

fn Sheet.save(self, edit db: State) {
  claim is_arranged(db.saved_bids(@manager.league_id, @season.week, @manager.id), @bids)
  claim is_permutation(db.saved_bids(@manager.league_id, @season.week, @manager.id), @bids)

  db.save_own_bids(@manager, @season.week, highest_first(@bids))
}

fn highest_first(bids: [Bid]) -> List<Bid> {
  claim is_arranged(result, bids)

  bids.sorted_by(bid => -bid.amount)
}

// ## What the claims mean

spec fn saved(db: State, user: User, target: Target) -> [Bid] {
  db.saved_bids(target.league_id, target.week, user.id)
}

// The highest come first, and equal bids are in the order that they were given.
spec fn is_arranged(bids: [Bid], given: [Bid]) -> Bool {
  bids.sorted((a, b) => a.amount > b.amount)
    and keeps_ties(bids, given, (a, b) => a.amount > b.amount)
}

spec fn bid_for(user: User, target: Target, stake: Stake) -> Bid {
  Bid { team: user.id, athlete: target.athlete, amount: stake.amount, drop: stake.drop }
}

spec fn claim_for(db: State, user: User, target: Target) -> Bid? {
  saved(db, user, target).first_where(bid => bid.athlete == target.athlete)
}

// Returns none if there's no such claim, or it has changed since the form was opened.
spec fn stake_after(typed: Edit<Stake>, placed: Bid?) -> Stake? {
  typed.over(stake_in(try placed)) catch _ { return none }
}

spec fn is_as_seen(seen: Seen<Stake>, placed: Bid?) -> Bool {
  bid = placed else return false
  seen.check_unchanged(stake_in(bid)) catch _ { return false }
  true
}

spec fn may_bid(db: State, team: Str, target: Target, now: Moment) -> Bool {
  season = db.seasons.row(target.league_id) else return false
  if season.deadline is some(deadline) and now >= deadline { return false }
  db.leagues.row(target.league_id) is not none
    and db.teams.row((target.league_id, team)) is not none
    and target.week == season.week
    and target.week <= season.last_week
}

spec fn is_acceptable(db: State, target: Target, bid: Bid, now: Moment) -> Bool {
  season = db.seasons.row(target.league_id) else return false
  may_bid(db, bid.team, target, now)
    and 0 <= bid.athlete < season.athletes.size
    and season.ledger.obstacle(bid) is none
}
