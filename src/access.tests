import server/access_test { Customer }
import server/scenarios { TestClient, anonymous }
import server/two_worlds
import ./account { joined, signed_in }
import ./bids { Offer, Target }
import ./deadlines { in_march, set_deadline }
import ./invitations { code_of }
import ./main { play }
import ./market { best_free_agents, bid_on, desk_of }
import ./people { invited }
import ./seasons { Cast, in_week_one, start_season }
import ./weeks { close_week }
import ./leagues
import ./teams
import ./results
import ./commissioner

// This fails if a user can see or change another league, or use what's only for staff. It finds
// each export by itself.
test "each route keeps users apart" with scenarios {
  set_time_limit(5m)
  access_test.run(play, set_up_users, [
    :shared("/_calls/account/join"),
    :shared("/_calls/reset/*"),
    // An invitation is meant to work for whoever has it.
    :shared_input("/_calls/invitations/preview /_calls/invitations/accept", "code"),
  ])
}

test "a stranger reads nothing of a league, even if they're the site's admin" with scenarios {
  play(() => {
    Cast { id, ann, .. } = in_week_one()
    close_week(ann, id)
    for stranger in [joined("Di"), signed_in("admin")] {
      expect stranger.send(Server.leagues.overview(id)) fails e and e.kind is :not_found
      expect stranger.send(Server.market.free_agents(id)) fails e and e.kind is :not_found
      expect stranger.send(Server.results.log(id)) fails e and e.kind is :not_found
      expect stranger.send(Server.results.report(id, 1)) fails e and e.kind is :not_found
      expect stranger.send(Server.seasons.standings(id)) fails e and e.kind is :not_found
    }
  })
}

// These play a scene twice, changing only a secret, and fail if any route then sends an outsider
// something different.
test "only staff can tell what a member's email address is" with scenarios {
  set_time_limit(5m)
  two_worlds.run(play, worlds => {
    (admin, (bo, _)) = (signed_in("admin"), invited("bo"))
    _ = worlds.secretly_either(
      owner: admin,
      outsiders: [bo, anonymous()],
      () => admin.post_call(Server.people.invite("Ann", "ann@example.com", :member)),
      () => admin.post_call(Server.people.invite("Ann", "amy@example.com", :member)),
    )
  })
}

test "nobody else can tell that a manager has a claim, not even the commissioner" with scenarios {
  set_time_limit(5m)
  two_worlds.run(
    play,
    worlds => {
      Cast { id, ann, bo, cy } = in_week_one()
      wanted = copy best_free_agents(bo, id)[0]
      target = Target { league_id: id, week: 1, athlete: wanted.id }
      _ = worlds.secretly(
        owner: bo,
        outsiders: [copy ann, cy, signed_in("admin")],
        () => bo.post_call(Server.bids.place(target, Offer { amount: 37 })),
      )

      // Ann probes for it with a claim of her own.
      bid_on(ann, id, wanted, 37)
      _ = ann.send(
        Server.bids.change(target, calls.Edit.of(Offer { amount: 37 }, Offer { amount: 1 }))
      )
      ann.send(Server.bids.reorder(target, none))
    },
    except: [closing_a_week],
  )
}

// This is meant to show the league a claim that wins.
const closing_a_week = "POST /_calls/weeks/close"

test "a claim that fails stays hidden after its week has closed" with scenarios {
  set_time_limit(5m)
  two_worlds.run(play, worlds => {
    Cast { id, ann, bo, cy } = in_week_one()
    wanted = copy best_free_agents(bo, id)[0]
    bid_on(cy, id, wanted, 50)
    target = Target { league_id: id, week: 1, athlete: wanted.id }
    _ = worlds.secretly(
      owner: bo,
      outsiders: [copy ann, cy],
      () => bo.post_call(Server.bids.place(target, Offer { amount: 37 })),
    )

    close_week(ann, id)
  })
}

// List what a lower role may use after `except`, so that a route that's added later is refused too.
const only_for_admins = """
  /_calls/people/* except /_calls/people/list /_calls/people/invite /_calls/people/withdraw
  /_calls/people/set_disabled
  """

// This is called for each of two users, on one server. If the test can't make an export work, it
// prints a line to add here, and a release waits for that.
fn set_up_users(name: Str) -> Customer {
  (user, signed_out, admin) = (joined(name), joined("old-{name}"), signed_in("admin"))
  expect signed_out.post("/_calls/sign_out", "").status() == 204
  ((clerk, _), (leaver, leaver_id)) =
    (invited("clerk-{name}", :staff), invited("left-{name}", :staff))
  rival = joined("rival-{name}")
  play_a_week(league_of(name, user, [copy rival, copy leaver]), name, user, rival)
  _ = league_of("{name} next", user, [copy rival, copy leaver])  // This one stays in preseason.
  Customer {
    people: [user, rival],
    staff: [copy admin, copy clerk],  // They may see every user's data.
    staff_only: ["/_calls/people/*"],
    refused: [(signed_out, "/_calls/account/my_name"), (clerk, only_for_admins)],
    leavers: [(leaver, admin.new_call(Server.people.set_disabled(leaver_id, true)))],
  }
}

fn league_of(name: Str, commissioner: TestClient, others: [TestClient]) -> Text {
  id = commissioner.send(Server.leagues.create("{name} league", "{name} team"))
  for i, other in others {
    _ = other.send(Server.invitations.accept(code_of(commissioner, id), "{name} team {i}"))
  }

  id
}

// Leaves the league in its second week, with results to read and a claim pending.
fn play_a_week(id: Str, name: Str, commissioner: TestClient, rival: TestClient) {
  _ = commissioner.send(Server.teams.rename(id, calls.Edit.of("{name} team", "{name} club")))
  settings = copy commissioner.send(Server.leagues.overview(id)).settings
  shorter = calls.Edit.of(settings, league.Settings { ..settings, weeks: 10 })
  _ = commissioner.send(Server.commissioner.change_settings(id, shorter))
  start_season(commissioner, id)
  free = best_free_agents(rival, id)
  bid_on(commissioner, id, free[0], 1)
  bid_on(rival, id, free[0], 2)
  close_week(commissioner, id)

  for athlete in free[1..4] { bid_on(commissioner, id, athlete, 3) }
  placed = copy desk_of(commissioner, id).claims[0]
  raised = Offer { amount: 4, drop: desk_of(commissioner, id).roster[0].id }
  commissioner.send(
    Server.bids.reorder(Target { ..placed.target, athlete: free[3].id }, free[2].id)
  )
  _ = commissioner.send(Server.bids.change(placed.target, calls.Edit.of(placed.offer, raised)))
  commissioner.send(Server.bids.withdraw(placed.target, calls.Seen.of(raised)))
  set_deadline(commissioner, id, in_march("20T20:00"))
  bid_on(commissioner, id, free[4], 5, desk_of(commissioner, id).roster[0])
}
