// Which athletes are spoken for, as far as one manager may know. Anyone else's claims, or an offer
// between two others, would be given away by a mark.
import ./access { Manager }
import ./game/ledger { Ledger }
import ./league { Season, TradeOffer }
import ./state { State }

// The ids of the athletes who have each mark. An id may be listed more than once.
pub data Marks { in_offer: List<Int> = [], named_as_drop: List<Int> = [] }

pub fn shown_to(db: State, manager: Manager, season: Season, now: Moment) -> Marks {
  partners: [Text] = if season.is_locked(now) { [] } else { season.ledger.priority }
  drops = db.own_bids(manager, season.week).filter_map(bid => bid.drop)
  Marks {
    in_offer: partners.flat_map(team => {
      promised(db.offer_to(manager, team), season, manager.id, team)
        + promised(db.offer_from(manager, team), season, team, manager.id)
    }),
    named_as_drop: still_with(season.ledger, manager.id, drops),
  }
}

fn promised(latest: TradeOffer?, season: Season, sender: Str, receiver: Str) -> List<Int> {
  offer = latest else return []
  if offer.week != season.week or offer.status is not :open { return [] }
  still_with(season.ledger, sender, offer.terms.gives + offer.terms.drops)
    + still_with(season.ledger, receiver, offer.terms.gets)
}

// An offer or a claim goes on naming an athlete whom a trade has taken, but can't move them.
fn still_with(books: Ledger, team: Str, athletes: [Int]) -> List<Int> {
  athletes.filter(athlete => books.owners.get(athlete) == team)
}
