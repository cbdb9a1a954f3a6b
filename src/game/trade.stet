// What makes a trade valid, and what it does to the books. Neither depends on anyone's claims.
part of ledger

// What one team parts with. The other gets its `gives` and `pays`, and nobody gets its `drops`.
pub data Side { team: Text, gives: List<Int> = [], pays: Dollars = 0, drops: List<Int> = [] }

pub data Trade { sender: Side, receiver: Side }

pub fn Trade.involves(self, team: Str) -> Bool { @sender.team == team or @receiver.team == team }

// What can make a trade invalid.
pub type Flaw =
  | one_team
  | no_athletes
  | too_many_athletes
  | both_pay
  | named_twice
  | not_owned(team: Text, athlete: Int)
  | too_poor(team: Text, left: Int)
  | wrong_drops(team: Text, needed: Int)
  | given_and_dropped(athlete: Int)

// Returns none if the trade is valid apart from the receiver's drops, which an offer doesn't name.
pub fn Ledger.offer_flaw(self, trade: Trade) -> Flaw? {
  claim (result is none) == is_valid_offer(self, trade)

  Trade { sender, receiver } = trade
  if sender.team == receiver.team { return :one_team }
  if sender.gives.is_empty() and receiver.gives.is_empty() { return :no_athletes }
  if max(sender.gives.size, receiver.gives.size) > max_traded_athletes { return :too_many_athletes }
  if sender.pays > 0 and receiver.pays > 0 { return :both_pay }
  if @giving_flaw(sender) is some(flaw) { return flaw }
  if @giving_flaw(receiver) is some(flaw) { return flaw }
  @dropping_flaw(sender, receiver)
}

// Returns none if the trade is valid.
pub fn Ledger.trade_flaw(self, trade: Trade) -> Flaw? {
  claim (result is none) == is_valid_trade(self, trade)

  if @offer_flaw(trade) is some(flaw) { return flaw }
  @dropping_flaw(trade.receiver, trade.sender)
}

fn Ledger.giving_flaw(self, side: Side) -> Flaw? {
  if @owning_flaw(side.team, side.gives) is some(flaw) { return flaw }
  if side.pays > @left(side.team) { return :too_poor(side.team, @left(side.team)) }
  none
}

fn Ledger.dropping_flaw(self, side: Side, other: Side) -> Flaw? {
  needed = max(0, @roster_size(side.team) - side.gives.size + other.gives.size - @roster_limit)
  if side.drops.size != needed { return :wrong_drops(side.team, needed) }
  if side.drops.first_where(athlete => side.gives.has(athlete)) is some(athlete) {
    return :given_and_dropped(athlete)
  }

  @owning_flaw(side.team, side.drops)
}

fn Ledger.owning_flaw(self, team: Str, athletes: [Int]) -> Flaw? {
  claim (result is none) == has_each(@owners, team, athletes)

  for i, athlete in athletes {
    if @owners.get(athlete) != team { return :not_owned(team, athlete) }
    if athletes[..i].has(athlete) { return :named_twice }
  }

  none
}

// What would stand in the way of a bid that's valid now, if its team traded `own` for `other`.
// It doesn't matter which team `other` is.
pub fn Ledger.obstacle_after(self, own: Side, other: Side, bid: Bid) -> Obstacle? {
  left = @left(own.team) - own.pays + other.pays
  size = @roster_size(own.team) - own.gives.size - own.drops.size + other.gives.size
  if bid.amount > left { return :over_allowance(left) }
  match bid.drop {
    some(drop) if own.gives.has(drop) or own.drops.has(drop) => :drop_gone
    none if size >= @roster_limit => :roster_full
    else => none
  }
}

pub fn Ledger.exchange(edit self, trade: Trade) {
  proved require @trade_flaw(trade) is none
  claim is_exchanged(self, old self, trade)

  // A team only loses an athlete whom its own side of the trade names.
  claim every athlete, team in old @owners {
    @owners.get(athlete) == team
      or (team == trade.sender.team and (trade.sender.gives + trade.sender.drops).has(athlete))
      or (team == trade.receiver.team
        and (trade.receiver.gives + trade.receiver.drops).has(athlete))
  }

  // A valid bid of either team's fares just as `obstacle_after` foretold.
  claim is_foretold(self, old self, trade.sender, trade.receiver)
  claim is_foretold(self, old self, trade.receiver, trade.sender)

  Trade { sender, receiver } = trade
  senders_gain = NetDollars(@gained(sender.team) + receiver.pays - sender.pays)
  receivers_gain = NetDollars(@gained(receiver.team) + sender.pays - receiver.pays)
  @gains[sender.team] = senders_gain
  @gains[receiver.team] = receivers_gain
  reassign(edit @owners, sender.drops, sender.team, none)
  reassign(edit @owners, receiver.drops, receiver.team, none)
  reassign(edit @owners, sender.gives, sender.team, receiver.team)
  reassign(edit @owners, receiver.gives, receiver.team, sender.team)
  @on_hold += sender.drops + receiver.drops
}

fn reassign(edit owners: Map<Int, Text>, athletes: [Int], from: Str, to: Text?) {
  proved require has_each(owners, from, athletes)
  claim every athlete: Int {
    owners.get(athlete) == if athletes.has(athlete) { to } else { (old owners).get(athlete) }
  }

  claim every team: Text {
    owners.values().count(owner => owner == team)
      == (old owners).values().count(owner => owner == team)
        + (if team == to { athletes.size } else { 0 })
        - (if team == from { athletes.size } else { 0 })
  }

  for athlete in athletes {
    if to is some(team) { owners[athlete] = team } else { _ = owners.swap_remove(athlete) }
  }
}

// ## What the claims mean

pub spec fn is_valid_offer(books: Ledger, trade: Trade) -> Bool {
  Trade { sender, receiver } = trade
  sender.team != receiver.team
    and sender.gives.size + receiver.gives.size >= 1
    and (sender.pays == 0 or receiver.pays == 0)
    and can_give(books, sender)
    and can_give(books, receiver)
    and drops_just_enough(books, sender, receiver)
}

pub spec fn is_valid_trade(books: Ledger, trade: Trade) -> Bool {
  is_valid_offer(books, trade) and drops_just_enough(books, trade.receiver, trade.sender)
}

spec fn can_give(books: Ledger, side: Side) -> Bool {
  side.gives.size <= 3
    and has_each(books.owners, side.team, side.gives)
    and side.pays <= books.left(side.team)
}

spec fn drops_just_enough(books: Ledger, side: Side, other: Side) -> Bool {
  size = books.roster_size(side.team) + other.gives.size - side.gives.size - side.drops.size
  size <= books.roster_limit
    and (side.drops.is_empty() or size == books.roster_limit)
    and has_each(books.owners, side.team, side.drops)
    and every athlete in side.drops { not side.gives.has(athlete) }
}

// The team owns all of these, and none is listed twice.
spec fn has_each(owners: Map<Int, Text>, team: Str, athletes: [Int]) -> Bool {
  every i, athlete in athletes {
    owners.get(athlete) == team and not athletes[..i].has(athlete)
  }
}

// All that the trade names has moved, and nothing else has changed.
pub spec fn is_exchanged(after: Ledger, before: Ledger, trade: Trade) -> Bool {
  Trade { sender, receiver } = trade
  has_athletes_moved = every athlete: Int {
    if sender.gives.has(athlete) {
      after.owners.get(athlete) == receiver.team
    } else if receiver.gives.has(athlete) {
      after.owners.get(athlete) == sender.team
    } else if sender.drops.has(athlete) or receiver.drops.has(athlete) {
      not after.owners.has(athlete)
    } else {
      after.owners.get(athlete) == before.owners.get(athlete)
    }
  }

  has_money_moved = every team: Text {
    after.left(team) - before.left(team)
      == if team == sender.team {
        Int(receiver.pays) - sender.pays
      } else if team == receiver.team {
        Int(sender.pays) - receiver.pays
      } else {
        0
      }
  }

  has_athletes_moved
    and has_money_moved
    and after.on_hold == before.on_hold + sender.drops + receiver.drops
    and after.allowance == before.allowance
    and after.roster_limit == before.roster_limit
    and after.priority == before.priority
    and identical(after.spending, before.spending)
}

spec fn is_foretold(after: Ledger, before: Ledger, own: Side, other: Side) -> Bool {
  every bid: Bid {
    if bid.team == own.team and before.obstacle(bid) is none {
      after.obstacle(bid) == before.obstacle_after(own, other, bid)
    }
  }
}
