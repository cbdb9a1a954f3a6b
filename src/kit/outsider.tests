// What someone might do in a scene to find out a secret. two_worlds only reads once a scene has
// ended, and can't make up arguments for these writes. It does compare every reply that an outsider
// gets during the scene, including a refusal.
import calls
import server/scenarios { Reply, TestClient, checkpoint, move_clock }
import ../bids { Stake, Target }
import ../commissioner
import ../game/ledger { Dollars }
import ../league { Terms }
import ../leagues
import ../market
import ../offers
import ../reset
import ../results
import ../seasons
import ../trades
import ./accounts { joined, mailed_code }
import ./common { in_march }
import ./scene { desk_of, make_offer, make_trade, set_deadline }

// Places a claim, raises it twice, moves it and withdraws it.
pub fn probe(outsider: TestClient, target: Target) {
  (id, desk) = (copy target.league_id, desk_of(outsider, target.league_id))
  stakes = [36, 37, 38].map(amount => Stake { amount: Dollars(amount), drop: desk.roster[0].id })
  var replies: List<Reply> = [outsider.post_call(Server.bids.place(target, stakes[0]))]
  for i in 1..stakes.size {
    read_everything(outsider, id)
    replies.push(
      outsider.post_call(Server.bids.change(target, calls.Edit.of(stakes[i - 1], stakes[i])))
    )
  }

  replies.push(outsider.post_call(Server.bids.reorder(target, none)))
  replies.push(outsider.post_call(Server.bids.withdraw(target, calls.Seen.of(stakes[2]))))
  for reply in replies {
    expect if desk.is_locked { reply.contains("claims are locked") } else { reply.status() == 200 }
  }
}

// The outsider withdraws an offer, declines one and accepts one. That leaves `other` with only $30,
// which makes any higher claim of theirs invalid.
pub fn haggle(outsider: TestClient, other: TestClient, id: Str) {
  (own, theirs) = (desk_of(outsider, id).roster[5].id, desk_of(other, id).roster[5].id)
  pays = Dollars(desk_of(other, id).left - 30)
  asked = Terms { gives: [own], gets: [theirs], receives: pays }
  _ = outsider.send(Server.trades.forecast(id, asked))
  _ = make_offer(outsider, other, id, asked)
  outsider.send(Server.offers.withdraw(outsider.send(Server.trades.tray(id)).sent[0].shown))
  offered = Terms { gives: [theirs], gets: [own], pays }
  outsider.send(Server.offers.decline(make_offer(other, outsider, id, offered)))
  make_trade(other, outsider, id, offered)
  read_everything(outsider, id)
}

fn read_everything(outsider: TestClient, id: Str) {
  _ = outsider.send(Server.leagues.mine())
  _ = outsider.send(Server.leagues.overview(id))
  _ = outsider.send(Server.market.desk(id))
  _ = outsider.send(Server.market.free_agents(id))
  _ = outsider.send(Server.results.log(id))
  _ = outsider.send(Server.results.report(id, none))
  _ = outsider.send(Server.seasons.standings(id))
  _ = outsider.send(Server.trades.tray(id))
  _ = outsider.send(Server.trades.log(id))
}

// Sets one, puts it off, brings it forward and tries to remove it.
pub fn try_deadlines(commissioner: TestClient, id: Str) {
  for time in ["03T20:00", "04T20:00", "02T20:00"] {
    set_deadline(commissioner, id, in_march(time))
  }

  expect set_deadline(commissioner, id, none) fails e and e.message.contains("can't be removed")
}

// Each takes over in turn. The week's deadline has to be no later than March 2.
pub fn take_turns(successors: [TestClient], id: Str) {
  for successor in successors {
    move_clock(120h)
    successor.send(Server.commissioner.take_over(id, desk_of(successor, id).week))
  }
}

// It's that of a spare account, since a reset would sign the outsider out.
pub fn reset_a_password(outsider: TestClient) {
  (_, since) = (joined("spare"), checkpoint())
  outsider.send(Server.reset.send_link("spare@example.com"))
  outsider.send(Server.reset.set_password(mailed_code("spare", since), "another-password"))
}
