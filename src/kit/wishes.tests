// Generated weeks of claims. There are few athletes, prices and drops, so that ties and clashes are
// common.
import ../game/ledger { Dollars }
import ./timeline { Timeline, Who }

pub data Wish { person: Who, athlete: u8, price: u8, drop: Bool? }
pub type Wishes = List<Wish> where it.size <= 16

// The claim that a wish stands for, with its athletes' names.
pub data Placed { who: Text, athlete: Text, amount: Dollars, drop: Text? }

// Each team has two open spots.
pub fn league_for_wishes(seed: Int, has_computer: Bool = true) -> Timeline {
  Timeline.drafted(seed, roster_limit: 8, has_computer: has_computer)
}

// Leaves out a manager's second wish for the same athlete.
pub fn claims_for(league: Timeline, wishes: [Wish]) -> List<Placed> {
  free = league.free_agents().sorted_by(athlete => -athlete.projection)
  var claims = List<Placed>()
  for wish in wishes {
    (who, athlete) = (wish.person.id, free[wish.athlete % 5].name)
    if claims.any(placed => placed.who == who and placed.athlete == athlete) { continue }
    drop = wish.drop.map(is_first => league.desk(who).roster[if is_first { 0 } else { 1 }].name)
    claims.push(Placed { who, athlete, amount: [40, 0, 40, 70][wish.price % 4], drop })
  }

  claims
}

pub fn with_claims(opening: Timeline, claims: [Placed]) -> Timeline {
  var league = copy opening
  for placed in claims {
    league.bid_on(placed.who, placed.athlete, placed.amount, placed.drop)
  }

  league
}

pub fn closed_with(opening: Timeline, claims: [Placed], seed: Int) -> Timeline {
  var league = with_claims(opening, claims)
  league.close("Ann", seed: seed)
  league
}

// The athlete and the amount of each claim that a team's results list, in order of name.
pub fn settled_bids(league: Timeline, who: Str) -> List<(Text, Int)> {
  league.report(who).claims.map(it => (it.athlete.name, it.amount)).sorted()
}
