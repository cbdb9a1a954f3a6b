import server/scenarios { TestClient }
import ./game/ledger { Dollars }

pub fn desk_of(client: TestClient, id: Str) -> Desk {
  client.send(Server.market.desk(id)) else panic("no week is open")
}

// The free agents in the order that the page lists them, with the best projection first.
pub fn best_free_agents(client: TestClient, id: Str) -> List<Profile> {
  client.send(Server.market.free_agents(id)).sorted_by(athlete => -athlete.projection)
}

pub fn bid_on(
  client: TestClient,
  id: Str,
  athlete: Profile,
  amount: Dollars,
  drop: Profile? = none,
) {
  target = Target { league_id: id, week: desk_of(client, id).week, athlete: athlete.id }
  client.send(Server.bids.place(target, Offer { amount, drop: drop?.id }))
}
