import server/access_test { Customer }
import server/scenarios { anonymous }
import server/two_worlds
import ./account { joined, signed_in }
import ./bids { Offer, Target }
import ./main { play }
import ./market { best_free_agents, bid_on }
import ./people { invited }
import ./seasons { Cast, in_week_one }
import ./weeks { close_week }

// This fails if a user can see or change what's another's, or use what's only for staff. It finds
// each export by itself, so keep it when you replace the example. If the app is meant to share
// something, list that here.
test "each route keeps users apart" with scenarios {
  set_time_limit(5m)
  access_test.run(play, set_up_users, [
    :shared("/_calls/account/join"),
    :shared("/_calls/reset/*"),
    // An invitation is meant to work for whoever has it.
    :shared_input("/_calls/invitations/preview /_calls/invitations/accept", "code"),
  ])
}

// The test above lets a `:shared` route send anything. This one plays a scene twice, changing only
// a secret, and fails if any route then sends an outsider something different. Copy it for each
// thing that your app hides, such as a private title or a bid.
test "only staff can tell what a member's email address is" with scenarios {
  set_time_limit(5m)
  two_worlds.run(play, worlds => {
    (admin, (bo, _)) = (signed_in("admin"), invited("bo"))
    _ = worlds.secretly_either(
      owner: admin,
      outsiders: [bo, anonymous()],
      () => admin.post_call(Server.people.invite("Ann", "ann@example.com", :member)),
      () => admin.post_call(Server.people.invite("Ann", "amy@example.com", :member)),
    )
  })
}

test "nobody else can tell that a manager has a claim, not even the commissioner" with scenarios {
  set_time_limit(5m)
  two_worlds.run(
    play,
    worlds => {
      Cast { id, ann, bo, cy } = in_week_one()
      wanted = copy best_free_agents(bo, id)[0]
      target = Target { league_id: id, week: 1, athlete: wanted.id }
      _ = worlds.secretly(
        owner: bo,
        outsiders: [copy ann, cy, signed_in("admin")],
        () => bo.post_call(Server.bids.place(target, Offer { amount: 37 })),
      )

      // Ann probes for it with a claim of her own.
      bid_on(ann, id, wanted, 37)
      _ = ann.send(
        Server.bids.change(target, calls.Edit.of(Offer { amount: 37 }, Offer { amount: 1 }))
      )
      ann.send(Server.bids.reorder(target, none))
    },
    except: [closing_a_week],
  )
}

// This is meant to show the league a claim that wins.
const closing_a_week = "POST /_calls/weeks/close"

test "a claim that fails stays hidden after its week has closed" with scenarios {
  set_time_limit(5m)
  two_worlds.run(play, worlds => {
    Cast { id, ann, bo, cy } = in_week_one()
    wanted = copy best_free_agents(bo, id)[0]
    bid_on(cy, id, wanted, 50)
    target = Target { league_id: id, week: 1, athlete: wanted.id }
    _ = worlds.secretly(
      owner: bo,
      outsiders: [copy ann, cy],
      () => bo.post_call(Server.bids.place(target, Offer { amount: 37 })),
    )

    close_week(ann, id)
  })
}

// List what a lower role may use after `except`, so that a route that's added later is refused too.
const only_for_admins = """
  /_calls/people/* except /_calls/people/list /_calls/people/invite /_calls/people/withdraw
  /_calls/people/set_disabled
  """

// This is called for each of two users, on one server. If the test can't make an export work, it
// prints a line to add here, and a release waits for that.
fn set_up_users(name: Str) -> Customer {
  (user, signed_out, admin) = (joined(name), joined("old-{name}"), signed_in("admin"))
  expect signed_out.post("/_calls/sign_out", "").status() == 204
  ((clerk, _), (leaver, leaver_id)) =
    (invited("clerk-{name}", :staff), invited("left-{name}", :staff))
  Customer {
    people: [user],
    staff: [copy admin, copy clerk],  // They may see every user's data.
    staff_only: ["/_calls/people/*"],
    refused: [(signed_out, "/_calls/account/my_name"), (clerk, only_for_admins)],
    leavers: [(leaver, admin.new_call(Server.people.set_disabled(leaver_id, true)))],
  }
}
