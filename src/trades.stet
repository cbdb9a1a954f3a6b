// What a manager sees of trading: their offers, the log of trades, and what a trade would do to
// their claims. Nothing here changes anything. A trade is made by `offers.accept`, under the rules
// in game/trade.stet. This file's name is part of its calls' addresses.
import fields
import server/backend { Now, User }
import ../share/limits { max_weekly_trades }
import ./access { Manager }
import ./directory { Directory }
import ./game/ledger { Bid, Obstacle, Side, Trade }
import ./league { OfferStatus, Season, Terms, TradeOffer }
import ./offers { Partner, ShownOffer }
import ./profiles { Profile, profile }
import ./state { LatestOffers, State }

// What one team parts with. `team` is its name.
pub data ListedSide { team: Text, gives: List<Profile>, pays: Int, drops: List<Profile> }

pub ListedSide is fields.Fields

// `number` counts the week's trades.
pub data LoggedTrade { week: Int, number: Int, sender: ListedSide, receiver: ListedSide }

pub LoggedTrade is fields.Fields

// Every trade of the season, with the latest first.
export query log(user: User, db: State, league_id: Text) -> List<LoggedTrade> {
  manager = access.manager(db, user, league_id)
  season = manager.season else return []
  listed_trades(
    db.trades.all().under(league_id).to_list(),
    season,
    Directory(db, league_id, season),
  )
}

fn listed_trades(
  weeks: [((Text, Int), List<Trade>)],
  season: Season,
  directory: Directory,
) -> List<LoggedTrade> {
  var listed = List<LoggedTrade>()
  for ((_, week), made) in reverse weeks {
    for i, trade in reverse made {
      listed.push(LoggedTrade {
        week,
        number: i + 1,
        sender: listed_side(trade.sender, season, directory),
        receiver: listed_side(trade.receiver, season, directory),
      })
    }
  }

  listed
}

pub data ListedOffer {
  shown: ShownOffer,
  sender: ListedSide,
  receiver: ListedSide,
  status: OfferStatus,
  has_lapsed: Bool,
}

// The open offers to the user, and their latest to each team this week.
pub data Tray {
  waiting: List<ListedOffer> = [],
  sent: List<ListedOffer> = [],
  trades_left: Int = max_weekly_trades,
}

export query tray(user: User, db: State, now: Now, league_id: Text) -> Tray {
  manager = access.manager(db, user, league_id)
  season = manager.season else return Tray {}
  latest = db.own_offers(manager, season)
  lister = Lister { manager, season, directory: Directory(db, league_id, season), now }
  Tray {
    waiting: lister.waiting(latest),
    sent: lister.sent(latest),
    trades_left: offers.trades_left(db.trades_in(league_id, season.week), manager.id),
  }
}

data Lister { manager: read Manager, season: read Season, directory: Directory, now: Moment }

fn Lister.waiting(self, latest: [LatestOffers]) -> List<ListedOffer> {
  latest.filter_map(it => {
    offer = try it.received
    if offer.phase(@season, @now) is not :open { return none }
    @listed(offer, it.team, offer.terms.trade(it.team, @manager.id))
  })
}

fn Lister.sent(self, latest: [LatestOffers]) -> List<ListedOffer> {
  latest.filter_map(it => {
    offer = try it.sent
    if offer.phase(@season, @now) is :bygone { return none }
    @listed(offer, it.team, offer.terms.trade(@manager.id, it.team))
  })
}

// `team_id` is the other team's, and `trade` is what the offer would do.
fn Lister.listed(self, offer: TradeOffer, team_id: Str, trade: Trade) -> ListedOffer {
  partner = Partner { league_id: @manager.league_id, week: offer.week, team_id }
  ListedOffer {
    shown: ShownOffer { partner, number: offer.number, terms: offer.terms },
    sender: listed_side(trade.sender, @season, @directory),
    receiver: listed_side(trade.receiver, @season, @directory),
    status: offer.status,
    has_lapsed: offer.phase(@season, @now) is :lapsed,
  }
}

// A claim that's valid now, and what a trade would put in its way.
pub data SpoiledClaim { key athlete_id: Int, athlete: Text, amount: Int, obstacle: Obstacle }

// A forecast isn't told whom the trade is with, since that makes no difference to the user's
// claims.
const any_partner = ""

// The user's own claims that a trade on these terms would make invalid. The terms may be
// unfinished.
export query forecast(user: User, db: State, league_id: Text, terms: Terms) -> List<SpoiledClaim> {
  manager = access.manager(db, user, league_id)
  season = manager.season else return []
  spoiled(db.own_bids(manager, season.week), season, terms.trade(manager.id, any_partner))
}

fn spoiled(bids: [Bid], season: Season, trade: Trade) -> List<SpoiledClaim> {
  valid = bids.filter(bid => season.ledger.obstacle(bid) is none)
  valid.filter_map(bid => SpoiledClaim {
    athlete_id: bid.athlete,
    athlete: season.athletes[bid.athlete].name,
    amount: bid.amount,
    obstacle: try season.ledger.obstacle_after(trade.sender, trade.receiver, bid),
  })
}

fn listed_side(side: Side, season: Season, directory: Directory) -> ListedSide {
  ListedSide {
    team: directory.team(side.team),
    gives: side.gives.map(id => profile(season, id)),
    pays: side.pays,
    drops: side.drops.map(id => profile(season, id)),
  }
}
