// Which athletes are spoken for, as far as one manager may know. Anyone else's claims, or an offer
// between two others, would be given away by a mark.
import ./access { Manager }
import ./game/ledger { Bid, Ledger }
import ./league { Season, TradeOffer }
import ./state { LatestOffers, State }

// The ids of the athletes who have each mark. An id may be listed more than once.
pub data Marks { in_offer: List<Int> = [], named_as_drop: List<Int> = [] }

pub fn shown_to(db: State, manager: Manager, season: Season, now: Moment) -> Marks {
  Marks {
    in_offer: offered(db.own_offers(manager, season), season, now, manager.id),
    named_as_drop: named(db.own_bids(manager, season.week), season.ledger, manager.id),
  }
}

fn offered(latest: [LatestOffers], season: Season, now: Moment, own_id: Str) -> List<Int> {
  claim every athlete: Int {
    result.has(athlete)
      == (not season.is_locked(now) and any it in latest {
        would_move(it.sent, season, own_id, it.team, athlete)
          or would_move(it.received, season, it.team, own_id, athlete)
      })
  }

  var athletes = List<Int>()
  for it in latest {
    athletes += promised(it.sent, season, now, own_id, it.team)
    athletes += promised(it.received, season, now, it.team, own_id)
  }

  athletes
}

fn promised(
  latest: TradeOffer?,
  season: Season,
  now: Moment,
  sender: Str,
  receiver: Str,
) -> List<Int> {
  claim every athlete: Int {
    result.has(athlete)
      == (not season.is_locked(now) and would_move(latest, season, sender, receiver, athlete))
  }

  offer = latest else return []
  if offer.phase(season, now) is not :open { return [] }
  still_with(season.ledger, sender, offer.terms.gives + offer.terms.drops)
    + still_with(season.ledger, receiver, offer.terms.gets)
}

fn named(bids: [Bid], books: Ledger, own_id: Str) -> List<Int> {
  claim every athlete: Int {
    result.has(athlete)
      == (books.owners.get(athlete) == own_id and any bid in bids { bid.drop == athlete })
  }

  still_with(books, own_id, bids.filter_map(bid => bid.drop))
}

// An offer or a claim goes on naming an athlete whom a trade has taken, but can't move them.
fn still_with(books: Ledger, team: Str, athletes: [Int]) -> List<Int> {
  athletes.filter(athlete => books.owners.get(athlete) == team)
}

// ## What the claims mean

pub spec fn is_in_offer(
  db: State,
  league_id: Str,
  season: Season,
  user_id: Str,
  now: Moment,
  athlete: Int,
) -> Bool {
  if season.deadline is some(deadline) and now >= deadline { return false }
  any team in season.ledger.priority {
    would_move(db.saved_offer(league_id, user_id, team), season, user_id, team, athlete)
      or would_move(db.saved_offer(league_id, team, user_id), season, team, user_id, athlete)
  }
}

// The sender's offer is open, and would take the athlete from the team that has them.
spec fn would_move(
  saved: TradeOffer?,
  season: Season,
  sender: Str,
  receiver: Str,
  athlete: Int,
) -> Bool {
  offer = saved else return false
  owner = season.ledger.owners.get(athlete) else return false
  offer.status is :open
    and offer.week == season.week
    and ((owner == sender and (offer.terms.gives.has(athlete) or offer.terms.drops.has(athlete)))
      or (owner == receiver and offer.terms.gets.has(athlete)))
}

pub spec fn is_named_as_drop(
  db: State,
  league_id: Str,
  season: Season,
  user_id: Str,
  athlete: Int,
) -> Bool {
  season.ledger.owners.get(athlete) == user_id
    and any bid in db.saved_bids(league_id, season.week, user_id) { bid.drop == athlete }
}
