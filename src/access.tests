// Who may use each route. That claims and offers stay hidden within a league is in secrecy.tests.
import server/access_test { Customer }
import server/scenarios { TestClient, anonymous, wait }
import server/two_worlds
import ./bids { Stake, Target }
import ./game/ledger { Dollars }
import ./invitations
import ./kit/accounts { invited, joined, signed_in }
import ./kit/common { in_march }
import ./kit/outsider { haggle, probe, take_turns, try_deadlines }
import ./kit/scene {
  Cast, best_free_agents, bid_on, close_week, code_of, desk_of, in_week_one, make_offer,
  set_deadline, start_season,
}
import ./league { Terms }
import ./leagues
import ./main { play }
import ./market
import ./people
import ./results
import ./seasons
import ./teams
import ./trades
import ./commissioner

// This fails if a user can see or change another league, or use what's only for staff. It finds
// each export by itself.
test "each route keeps users apart" with scenarios {
  set_time_limit(5m)
  access_test.run(play, set_up_users, [
    :shared("/_calls/account/join"),
    :shared("/_calls/reset/*"),
    // An invitation is meant to work for whoever has it.
    :shared_input("/_calls/invitations/preview /_calls/invitations/accept", "code"),
    // This reads nothing and refuses everyone, as timing.tests checks.
    :untested("/_calls/live"),
  ])
}

test "a stranger reads nothing of a league, even if they're the site's admin" with scenarios {
  play(() => {
    Cast { id, ann, .. } = in_week_one()
    close_week(ann, id)
    for stranger in [joined("Di"), signed_in("admin")] {
      expect stranger.send(Server.leagues.overview(id)) fails e and e.kind is :not_found
      expect stranger.send(Server.market.free_agents(id)) fails e and e.kind is :not_found
      expect stranger.send(Server.results.log(id)) fails e and e.kind is :not_found
      expect stranger.send(Server.results.report(id, 1)) fails e and e.kind is :not_found
      expect stranger.send(Server.seasons.standings(id)) fails e and e.kind is :not_found
      expect stranger.send(Server.trades.log(id)) fails e and e.kind is :not_found
    }
  })
}

// This plays a scene twice, changing only the address, and fails if any route then sends an
// outsider something different.
test "only staff can tell what a member's email address is" with scenarios {
  set_time_limit(10m)
  two_worlds.run(play, worlds => {
    (admin, (bo, bo_id)) = (signed_in("admin"), invited("bo"))
    _ = worlds.secretly_either(
      owner: admin,
      outsiders: [copy bo, anonymous()],
      () => admin.post_call(Server.people.invite("Ann", "ann@example.com", :member)),
      () => admin.post_call(Server.people.invite("Ann", "amy@example.com", :member)),
    )

    // Bo makes the writes that two_worlds finds no arguments for.
    id = league_of("Office", admin, [copy bo])
    admin.send(Server.commissioner.hand_over(id, bo_id))
    bo.send(Server.commissioner.delete_league(league_of("Brief", bo, [])))
    bo.send(Server.teams.add_computer(id))
    _ = bo.send(Server.teams.rename(id, calls.Edit.of("Office team 0", "Elks")))
    start_season(bo, id)
    close_week(bo, id)
    haggle(bo, admin, id)
    try_deadlines(bo, id)
    probe(bo, Target { league_id: id, week: 2, athlete: best_free_agents(bo, id)[0].id })
    take_turns([admin, bo], id)
  })
}

// ## The first test's users and leagues

// List what a lower role may use after `except`, so that a route that's added later is refused too.
const only_for_admins = """
  /_calls/people/* except /_calls/people/list /_calls/people/invite /_calls/people/withdraw
  /_calls/people/set_disabled
  """

// This is called for each of two users, on one server. If the test can't make an export work, it
// prints a line to add here, and a release waits for that.
fn set_up_users(name: Str) -> Customer {
  (user, signed_out, admin) = (joined(name), joined("old-{name}"), signed_in("admin"))
  expect signed_out.post("/_calls/sign_out", "").status() == 204
  ((clerk, _), (leaver, leaver_id)) =
    (invited("clerk-{name}", :staff), invited("left-{name}", :staff))
  rival = joined("rival-{name}")
  play_a_week(league_of(name, user, [copy rival, copy leaver]), name, user, rival)
  _ = league_of("{name} next", user, [copy rival, copy leaver])  // This one stays in preseason.
  leave_overdue(league_of("{name} late", rival, [copy user, copy leaver]), rival, user)
  Customer {
    people: [user, rival],
    staff: [copy admin, copy clerk],  // They may see every user's data.
    staff_only: ["/_calls/people/*"],
    refused: [(signed_out, "/_calls/account/my_name"), (clerk, only_for_admins)],
    leavers: [(leaver, admin.new_call(Server.people.set_disabled(leaver_id, true)))],
  }
}

fn league_of(name: Str, commissioner: TestClient, others: [TestClient]) -> Text {
  id = commissioner.send(Server.leagues.create("{name} league", "{name} team"))
  for i, other in others {
    _ = other.send(Server.invitations.accept(code_of(commissioner, id), "{name} team {i}"))
  }

  id
}

// Leaves the league in its second week, with results to read, and a claim and two offers pending.
fn play_a_week(id: Str, name: Str, commissioner: TestClient, rival: TestClient) {
  _ = commissioner.send(Server.teams.rename(id, calls.Edit.of("{name} team", "{name} club")))
  settings = copy commissioner.send(Server.leagues.overview(id)).settings
  shorter = calls.Edit.of(settings, league.Settings { ..settings, weeks: 10 })
  _ = commissioner.send(Server.commissioner.change_settings(id, shorter))
  start_season(commissioner, id)
  free = best_free_agents(rival, id)
  bid_on(commissioner, id, free[0], 1)
  bid_on(rival, id, free[0], 2)
  close_week(commissioner, id)

  for athlete in free[1..4] { bid_on(commissioner, id, athlete, 3) }
  placed = copy desk_of(commissioner, id).claims[0]
  raised = Stake { amount: 4, drop: desk_of(commissioner, id).roster[0].id }
  commissioner.send(
    Server.bids.reorder(Target { ..placed.target, athlete: free[3].id }, free[2].id)
  )
  _ = commissioner.send(Server.bids.change(placed.target, calls.Edit.of(placed.offer, raised)))
  commissioner.send(Server.bids.withdraw(placed.target, calls.Seen.of(raised)))
  set_deadline(commissioner, id, in_march("20T20:00"))
  haggle(commissioner, rival, id)
  bid_on(commissioner, id, free[4], 5, desk_of(commissioner, id).roster[0])
  terms = Terms {
    gives: [desk_of(commissioner, id).roster[5].id],
    gets: [desk_of(rival, id).roster[5].id],
  }

  all_in = Terms { ..terms, pays: Dollars(desk_of(commissioner, id).left) }
  expect not commissioner.send(Server.trades.forecast(id, all_in)).is_empty()
  _ = make_offer(commissioner, rival, id, terms)
  _ = make_offer(rival, commissioner, id, Terms { gives: terms.gets, gets: terms.gives })
}

// The league is taken over, and then left until it can be again.
fn leave_overdue(id: Str, commissioner: TestClient, successor: TestClient) {
  start_season(commissioner, id)
  set_deadline(commissioner, id, Clock.now() + 1h)
  wait(74h)
  successor.send(Server.commissioner.take_over(id, 1))
  wait(73h)
}
