// The only ways to the tables of bids, losses and offers. Even whether a team has a row is a
// secret, so the tables are private, and a function here reaches just the rows of the manager it's
// given. Closing a week is the one exception.
part of state

pub fn State.own_bids(self, manager: Manager, week: Int) -> List<Bid> {
  claim result == @saved_bids(manager.league_id, week, manager.id)

  stored = @bids.get((manager.league_id, week, manager.id)) else return []
  access.own(manager, stored) else panic("bids are saved under their owner's id")
}

pub fn State.save_own_bids(edit self, manager: Manager, week: Int, take bids: List<Bid>) {
  // A bid in another team's name would spend that team's money.
  require bids.all(bid => bid.team == manager.id)
  claim @saved_bids(manager.league_id, week, manager.id) == old bids

  @bids.put((manager.league_id, week, manager.id), Private(manager.id, bids))
}

pub fn State.own_losses(self, manager: Manager, week: Int) -> List<Loss> {
  claim result == @saved_losses(manager.league_id, week, manager.id)

  stored = @losses.get((manager.league_id, week, manager.id)) else return []
  access.own(manager, stored) else panic("losses are saved under their owner's id")
}

// ## Offers
// Each belongs to both its sender and its receiver.

pub fn State.offer_to(self, sender: Manager, receiver_id: Str) -> TradeOffer? {
  @offers.get((sender.league_id, sender.id, receiver_id))
}

pub fn State.offer_from(self, receiver: Manager, sender_id: Str) -> TradeOffer? {
  @offers.get((receiver.league_id, sender_id, receiver.id))
}

// A manager's latest offers to and from one team, of any week.
pub data LatestOffers { team: Text, sent: TradeOffer?, received: TradeOffer? }

pub fn State.own_offers(self, manager: Manager, season: Season) -> List<LatestOffers> {
  season.ledger.priority.map(team => LatestOffers {
    team,
    sent: @offer_to(manager, team),
    received: @offer_from(manager, team),
  })
}

pub fn State.save_offer_to(edit self, sender: Manager, receiver_id: Str, take offer: TradeOffer) {
  @offers.put((sender.league_id, sender.id, receiver_id), offer)
}

pub fn State.save_offer_from(edit self, receiver: Manager, sender_id: Str, take offer: TradeOffer) {
  @offers.put((receiver.league_id, sender_id, receiver.id), offer)
}

// ## For closing a week
// main.stet lets nothing else use these.

pub fn State.unseal_bids(self, league_id: Str, week: Int, teams: [Text]) -> List<Bid> {
  claim result == teams.flat_map(team => @saved_bids(league_id, week, team))

  var bids = List<Bid>()
  for team in teams {
    sealed = @bids.get((league_id, week, team)) else continue
    opened = sealed.read(private_rows.read_as(team))
    bids.extend(opened else panic("bids are saved under their owner's id"))
  }

  bids
}

pub fn State.seal_losses(edit self, league_id: Str, week: Int, teams: [Text], losses: [Loss]) {
  claim every team in teams {
    @saved_losses(league_id, week, team) == losses.filter(loss => loss.bid.team == team)
  }

  for team in teams {
    theirs = losses.filter(loss => loss.bid.team == team)
    @losses.insert((league_id, week, team), Private(team, theirs))
  }
}

// ## What the claims mean

pub spec fn State.saved_bids(self, league_id: Str, week: Int, team: Str) -> [Bid] {
  stored = @bids.row((league_id, week, team)) else return []
  stored.read(private_rows.read_as(team)) else []
}

pub spec fn State.saved_losses(self, league_id: Str, week: Int, team: Str) -> [Loss] {
  stored = @losses.row((league_id, week, team)) else return []
  stored.read(private_rows.read_as(team)) else []
}

pub spec fn State.saved_offer(self, league_id: Str, sender: Str, receiver: Str) -> TradeOffer? {
  @offers.row((league_id, sender, receiver))
}

// The two differ at most in other people's bids and losses, and in offers between two others.
pub spec fn State.looks_like(self, other: State, viewer_id: Str) -> Bool {
  // A new table won't compile until it's listed here.
  State { names, leagues, teams, seasons, weeks, trades, bids, losses, offers } = self
  identical(names, other.names)
    and identical(leagues, other.leagues)
    and identical(teams, other.teams)
    and identical(seasons, other.seasons)
    and identical(weeks, other.weeks)
    and identical(trades, other.trades)
    and every key: (Text, Int, Text) {
      if key.2 == viewer_id {
        identical(bids.row(key), other.bids.row(key))
          and identical(losses.row(key), other.losses.row(key))
      }
    }
    and every key: (Text, Text, Text) {
      if key.1 == viewer_id or key.2 == viewer_id {
        identical(offers.row(key), other.offers.row(key))
      }
    }
}

pub spec fn State.differs_only_in_leagues(self, other: State) -> Bool {
  identical(self, State { ..other, leagues: @leagues })
}

pub spec fn State.differs_only_in_offers(self, other: State) -> Bool {
  identical(self, State { ..other, offers: @offers })
}

pub spec fn State.has_claims_of(self, other: State) -> Bool {
  identical(@bids, other.bids) and identical(@losses, other.losses)
}
