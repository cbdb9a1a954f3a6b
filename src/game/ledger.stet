// A season's books: who owns each athlete, what each team has left, and the order of priority.
part trade

import server/store
import ../../share/limits { max_teams, max_traded_athletes }

pub type Dollars = Int where 0 <= it <= 1_000, "Enter whole dollars, from $0 to $1,000."

// A team can't pay away more than its own allowance, or gain more than all the others'.
pub type NetDollars = Int where -1_000 <= it <= 1_000 * (max_teams - 1)

// A team bids `amount` for an athlete, and gives up the athlete `drop` if it wins. The screens
// call this a claim, which is a keyword in Stet.
pub data Bid { team: Text, athlete: Int, amount: Dollars, drop: Int? = none }

// What can make a bid invalid.
pub type Obstacle = athlete_taken | over_allowance(left: Int) | drop_gone | roster_full | on_hold

// A bid that was awarded.
pub data Move { bid: Bid, won_tie: Bool = false }

pub type Ledger {
  pub readonly allowance: Dollars,
  pub readonly roster_limit: Size,
  pub readonly priority: List<Text>,  // The teams, with the best priority first.

  // Rosters are worked out from this, so there's no way to write down an athlete who is on two.
  pub readonly owners: Map<Int, Text> = Map(),
  pub readonly spending: Map<Text, Size> = Map(),     // On winning bids.
  pub readonly gains: Map<Text, NetDollars> = Map(),  // From trades, less what was paid in them.

  // The athletes whom a trade has dropped this week. Nobody can claim them until the next.
  pub readonly on_hold: List<Int> = [],
}
  claim every _, team in @owners {
    @owners.values().count(owner => owner == team) <= @roster_limit
  }

  // Nobody is below $0, and what one team has gained by trading, others have paid.
  claim every team, amount in @spending { amount <= @allowance + (@gains.get(team) else 0) }
  claim every _, gain in @gains { @allowance + gain >= 0 }
  claim @gains.values().sum() == 0

pub Ledger is store.Row

pub fn Ledger.new(allowance: Dollars, roster_limit: Size, priority: [Text]) -> Ledger {
  Ledger { allowance, roster_limit, priority }
}

pub fn Ledger.spent(self, team: Str) -> Int { @spending.get(team) else 0 }

pub fn Ledger.gained(self, team: Str) -> Int { @gains.get(team) else 0 }

pub fn Ledger.left(self, team: Str) -> Int {
  claim result >= 0

  @allowance + @gained(team) - @spent(team)
}

pub fn Ledger.roster(self, team: Str) -> List<Int> {
  @owners.keys().filter(athlete => @owners.get(athlete) == team)
}

pub fn Ledger.roster_size(self, team: Str) -> Int { @owners.values().count(owner => owner == team) }

pub fn Ledger.is_free(self, athlete: Int) -> Bool {
  not @owners.has(athlete) and not @on_hold.has(athlete)
}

// The best priority is 1.
pub fn Ledger.rank(self, team: Str) -> Int {
  (@priority.find_where(other => other == team) else @priority.size) + 1
}

// Returns none if the bid is valid.
pub fn Ledger.obstacle(self, bid: Bid) -> Obstacle? {
  claim (result is none)
    == (not @owners.has(bid.athlete)
      and not @on_hold.has(bid.athlete)
      and @spent(bid.team) + bid.amount <= @allowance + @gained(bid.team)
      and if bid.drop is some(drop) {
        @owners.get(drop) == bid.team
      } else {
        @roster_size(bid.team) + 1 <= @roster_limit
      })

  claim match result {
    some(:athlete_taken) => @owners.has(bid.athlete)
    some(:on_hold) => @on_hold.has(bid.athlete)
    some(:over_allowance(left)) =>
      left == @allowance + @gained(bid.team) - @spent(bid.team) and left < bid.amount
    some(:drop_gone) => bid.drop is some(drop) and @owners.get(drop) != bid.team
    some(:roster_full) => bid.drop is none and @roster_size(bid.team) >= @roster_limit
    none => true
  }

  if @owners.has(bid.athlete) { return :athlete_taken }
  if @on_hold.has(bid.athlete) { return :on_hold }
  if bid.amount > @left(bid.team) { return :over_allowance(@left(bid.team)) }
  match bid.drop {
    some(drop) if @owners.get(drop) != bid.team => :drop_gone
    none if @roster_size(bid.team) >= @roster_limit => :roster_full
    else => none
  }
}

// This and `exchange` are the only ways to change a roster, an allowance or the priority.
pub fn Ledger.record(edit self, move: Move) {
  proved require @obstacle(move.bid) is none
  claim @allowance == old @allowance and @roster_limit == old @roster_limit
  claim identical(@gains, old @gains) and @on_hold == old @on_hold
  claim every athlete: Int {
    if athlete == move.bid.athlete {
      @owners.get(athlete) == move.bid.team
    } else if athlete == move.bid.drop {
      not @owners.has(athlete)
    } else {
      @owners.get(athlete) == (old @owners).get(athlete)
    }
  }

  claim every team: Text {
    @spent(team)
      == (old self).spent(team) + (if team == move.bid.team { move.bid.amount } else { 0 })
  }

  claim every team: Text {
    @roster_size(team)
      == (old self).roster_size(team)
        + (if team == move.bid.team and move.bid.drop is none { 1 } else { 0 })
  }

  claim if move.won_tie {
    @priority == (old @priority).filter(team => team != move.bid.team) + [move.bid.team]
  } else {
    @priority == old @priority
  }

  Bid { team, athlete, amount, drop } = move.bid
  @spending[team] = @spent(team) + amount
  if drop is some(dropped) { _ = @owners.swap_remove(dropped) }
  @owners[athlete] = team
  if move.won_tie {
    @priority.retain(other => other != team)
    @priority.push(team)
  }
}

pub fn Ledger.end_holds(edit self) { @on_hold.clear() }
