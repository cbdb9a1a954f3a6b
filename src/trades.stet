// What a manager sees of trading: their offers, the log of trades, and what a trade would do to
// their claims. Nothing here changes anything. A trade is made by `offers.accept`, under the rules
// in game/trade.stet. This file's name is part of its calls' addresses.
import fields
import server/backend { Now, User }
import ../share/limits { max_weekly_trades }
import ./access { Manager }
import ./directory { Directory }
import ./game/ledger { Bid, Obstacle, Side, Trade }
import ./league { OfferStatus, Season, Terms, TradeOffer }
import ./offers { Partner, ShownOffer }
import ./profiles { Profile, profile }
import ./state { State }

// What one team parts with. `team` is its name.
pub data ListedSide { team: Text, gives: List<Profile>, pays: Int, drops: List<Profile> }

pub ListedSide is fields.Fields

// `number` counts the week's trades.
pub data LoggedTrade { week: Int, number: Int, sender: ListedSide, receiver: ListedSide }

pub LoggedTrade is fields.Fields

// Every trade of the season, with the latest first.
export query log(user: User, db: State, league_id: Text) -> List<LoggedTrade> {
  manager = access.manager(db, user, league_id)
  season = manager.season else return []
  listed_trades(
    db.trades.all().under(league_id).to_list(),
    season,
    Directory(db, league_id, season),
  )
}

fn listed_trades(
  weeks: [((Text, Int), List<Trade>)],
  season: Season,
  directory: Directory,
) -> List<LoggedTrade> {
  var listed = List<LoggedTrade>()
  for ((_, week), made) in reverse weeks {
    for i, trade in reverse made {
      listed.push(LoggedTrade {
        week,
        number: i + 1,
        sender: listed_side(trade.sender, season, directory),
        receiver: listed_side(trade.receiver, season, directory),
      })
    }
  }

  listed
}

pub data ListedOffer {
  shown: ShownOffer,
  sender: ListedSide,
  receiver: ListedSide,
  status: OfferStatus,
  has_lapsed: Bool,
}

// The open offers to the user, and their latest to each team this week.
pub data Tray {
  waiting: List<ListedOffer> = [],
  sent: List<ListedOffer> = [],
  trades_left: Int = max_weekly_trades,
}

export query tray(user: User, db: State, now: Now, league_id: Text) -> Tray {
  manager = access.manager(db, user, league_id)
  season = manager.season else return Tray {}
  teams = season.ledger.priority
  received = teams.map(team => (team, db.offer_from(manager, team)))
  sent = teams.map(team => (team, db.offer_to(manager, team)))
  lister = Lister { manager, season, directory: Directory(db, league_id, season), now }
  Tray {
    waiting: lister.this_week(received, are_own: false)
      .filter(offer => offer.status is :open and not offer.has_lapsed),
    sent: lister.this_week(sent, are_own: true),
    trades_left: offers.trades_left(db.trades_in(league_id, season.week), manager.id),
  }
}

data Lister { manager: read Manager, season: read Season, directory: Directory, now: Moment }

// Each offer comes with the id of the other team.
fn Lister.this_week(self, latest: [(Text, TradeOffer?)], are_own: Bool) -> List<ListedOffer> {
  latest.filter_map(((team_id, saved)) => {
    offer = try saved
    if offer.week != @season.week { return none }
    (sender, receiver) = if are_own { (@manager.id, team_id) } else { (team_id, @manager.id) }
    trade = offer.terms.trade(sender, receiver)
    partner = Partner { league_id: @manager.league_id, week: offer.week, team_id }
    ListedOffer {
      shown: ShownOffer { partner, number: offer.number, terms: offer.terms },
      sender: listed_side(trade.sender, @season, @directory),
      receiver: listed_side(trade.receiver, @season, @directory),
      status: offer.status,
      has_lapsed: offer.status is :open and @season.is_locked(@now),
    }
  })
}

// A claim that's valid now, and what a trade would put in its way.
pub data SpoiledClaim { key athlete_id: Int, athlete: Text, amount: Int, obstacle: Obstacle }

// The user's own claims that a trade on these terms would make invalid. The terms may be
// unfinished.
export query forecast(user: User, db: State, league_id: Text, terms: Terms) -> List<SpoiledClaim> {
  manager = access.manager(db, user, league_id)
  season = manager.season else return []
  spoiled(db.own_bids(manager, season.week), season, terms.trade(manager.id, ""))
}

fn spoiled(bids: [Bid], season: Season, trade: Trade) -> List<SpoiledClaim> {
  valid = bids.filter(bid => season.ledger.obstacle(bid) is none)
  valid.filter_map(bid => SpoiledClaim {
    athlete_id: bid.athlete,
    athlete: season.athletes[bid.athlete].name,
    amount: bid.amount,
    obstacle: try season.ledger.obstacle_after(trade.sender, trade.receiver, bid),
  })
}

fn listed_side(side: Side, season: Season, directory: Directory) -> ListedSide {
  ListedSide {
    team: directory.team(side.team),
    gives: side.gives.map(id => profile(season, id)),
    pays: side.pays,
    drops: side.drops.map(id => profile(season, id)),
  }
}
