// The league for a scene, which runs the real server and page inside main.tests' `play`. Start from
// `in_week_one` or `in_preseason`. To set the clock exactly or try many inputs, use timeline.tests.
//
// `Server.FILE.NAME(…)` makes the call that the page would. A client's `send` sends it and returns
// the result, or fails as it would on the page. `post_call` returns the whole reply.
import calls { Edit, Seen }
import test_tabs { BrowserTab }
import server/scenarios { TestClient }
import ../bids { Stake, Target }
import ../commissioner
import ../deadlines
import ../game/ledger { Dollars }
import ../invitations
import ../league { RosterLimit, Settings, Terms }
import ../leagues
import ../market { Desk }
import ../offers { Partner, ShownOffer }
import ../profiles { Profile }
import ../seasons { Standing }
import ../trades
import ../weeks
import ./accounts { joined }

// Ann is the commissioner, and manages the Owls. Bo has the Elks, and Cy the Rams.
pub data Cast { id: Text, ann: TestClient, bo: TestClient, cy: TestClient }

// Each team has $100 and six athletes, so the usual limit leaves it one open spot.
pub fn in_week_one(roster_limit: RosterLimit? = none) -> Cast {
  cast = in_preseason()
  if roster_limit is some(limit) {
    usual = copy cast.ann.send(Server.leagues.overview(cast.id)).settings
    change = Edit.of(usual, Settings { ..usual, roster_limit: limit })
    _ = cast.ann.send(Server.commissioner.change_settings(cast.id, change))
  }

  start_season(cast.ann, cast.id)
  cast
}

pub fn in_preseason() -> Cast {
  ((ann, id), bo, cy) = (new_league(), joined("Bo"), joined("Cy"))
  _ = bo.send(Server.invitations.accept(code_of(ann, id), "Elks"))
  _ = cy.send(Server.invitations.accept(code_of(ann, id), "Rams"))
  Cast { id, ann, bo, cy }
}

// The league before anyone else has joined. Returns Ann and its id.
pub fn new_league() -> (TestClient, Text) {
  ann = joined("Ann")
  id = ann.send(Server.leagues.create("Sunday League", "Owls"))
  (ann, id)
}

// ## Looking

pub fn code_of(commissioner: TestClient, league_id: Str) -> Text {
  commissioner.send(Server.leagues.overview(league_id)).invite_code else panic("no invitation")
}

pub fn desk_of(client: TestClient, id: Str) -> Desk {
  client.send(Server.market.desk(id)) else panic("no week is open")
}

// The free agents in the order that the page lists them, with the best projection first.
pub fn best_free_agents(client: TestClient, id: Str) -> List<Profile> {
  client.send(Server.market.free_agents(id)).sorted_by(athlete => -athlete.projection)
}

pub fn standing_of(client: TestClient, id: Str) -> Standing {
  client.send(Server.seasons.standings(id)).first_where(it => it.team.is_mine) else panic("no team")
}

// ## Running the league

pub fn start_season(client: TestClient, id: Str) {
  client.send(Server.seasons.start(Seen.of(client.send(Server.leagues.overview(id)))))
}

pub fn set_deadline(client: TestClient, id: Str, deadline: Moment?) {
  desk = desk_of(client, id)
  client.send(Server.deadlines.set(id, desk.week, Seen.of(desk.deadline), deadline))
}

pub fn close_week(commissioner: TestClient, id: Str) {
  desk = desk_of(commissioner, id)
  commissioner.send(Server.weeks.close(id, desk.week, desk.deadline))
}

// ## Claims and trades

pub fn bid_on(
  client: TestClient,
  id: Str,
  athlete: Profile,
  amount: Dollars,
  drop: Profile? = none,
) {
  target = Target { league_id: id, week: desk_of(client, id).week, athlete: athlete.id }
  client.send(Server.bids.place(target, Stake { amount, drop: drop?.id }))
}

pub fn bid_by_form(tab: BrowserTab, athlete: Profile, amount: Str, drop: Profile? = none) {
  tab.click("Bid on {athlete.name}")
  tab.type("Your bid", amount)
  if drop is some(dropped) { tab.type("If you win, drop", "{dropped.id}") }
  tab.click("Place claim")
}

// Makes an offer through the server, and returns it as its receiver is shown it.
pub fn make_offer(from: TestClient, to: TestClient, id: Str, terms: Terms) -> ShownOffer {
  partner = Partner {
    league_id: id,
    week: desk_of(from, id).week,
    team_id: standing_of(to, id).team.id,
  }

  from.send(Server.offers.make(partner, terms))
  sender_id = copy standing_of(from, id).team.id
  waiting = copy to.send(Server.trades.tray(id)).waiting
  waiting.first_where(it => it.shown.partner.team_id == sender_id)?.shown else panic("no offer")
}

pub fn make_trade(from: TestClient, to: TestClient, id: Str, terms: Terms) {
  to.send(Server.offers.accept(make_offer(from, to, id, terms), []))
}
