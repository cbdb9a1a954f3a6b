import server/access_test { Customer }
import server/scenarios { Reply, TestClient, anonymous, checkpoint, move_clock, wait }
import server/two_worlds
import ./bids { Offer, Target }
import ./game/ledger { Dollars }
import ./invitations
import ./kit/accounts { invited, joined, mailed_code, signed_in }
import ./kit/common { in_march }
import ./kit/scene {
  Cast, best_free_agents, bid_on, close_week, code_of, desk_of, in_preseason, in_week_one,
  make_offer, make_trade, set_deadline, standing_of, start_season,
}
import ./league { Terms }
import ./leagues
import ./main { play }
import ./market
import ./offers { Partner, ShownOffer }
import ./people
import ./reset
import ./results
import ./seasons
import ./teams
import ./trades
import ./commissioner

// This fails if a user can see or change another league, or use what's only for staff. It finds
// each export by itself.
test "each route keeps users apart" with scenarios {
  set_time_limit(5m)
  access_test.run(play, set_up_users, [
    :shared("/_calls/account/join"),
    :shared("/_calls/reset/*"),
    // An invitation is meant to work for whoever has it.
    :shared_input("/_calls/invitations/preview /_calls/invitations/accept", "code"),
    // This reads nothing and refuses everyone, as timing.tests checks.
    :untested("/_calls/live"),
  ])
}

test "a stranger reads nothing of a league, even if they're the site's admin" with scenarios {
  play(() => {
    Cast { id, ann, .. } = in_week_one()
    close_week(ann, id)
    for stranger in [joined("Di"), signed_in("admin")] {
      expect stranger.send(Server.leagues.overview(id)) fails e and e.kind is :not_found
      expect stranger.send(Server.market.free_agents(id)) fails e and e.kind is :not_found
      expect stranger.send(Server.results.log(id)) fails e and e.kind is :not_found
      expect stranger.send(Server.results.report(id, 1)) fails e and e.kind is :not_found
      expect stranger.send(Server.seasons.standings(id)) fails e and e.kind is :not_found
      expect stranger.send(Server.trades.log(id)) fails e and e.kind is :not_found
    }
  })
}

// These play a scene twice, changing only a secret, and fail if any route then sends an outsider
// something different.
test "only staff can tell what a member's email address is" with scenarios {
  set_time_limit(10m)
  two_worlds.run(play, worlds => {
    (admin, (bo, bo_id)) = (signed_in("admin"), invited("bo"))
    _ = worlds.secretly_either(
      owner: admin,
      outsiders: [copy bo, anonymous()],
      () => admin.post_call(Server.people.invite("Ann", "ann@example.com", :member)),
      () => admin.post_call(Server.people.invite("Ann", "amy@example.com", :member)),
    )

    // Bo makes the writes that two_worlds finds no arguments for.
    id = league_of("Office", admin, [copy bo])
    admin.send(Server.commissioner.hand_over(id, bo_id))
    bo.send(Server.commissioner.delete_league(league_of("Brief", bo, [])))
    bo.send(Server.teams.add_computer(id))
    _ = bo.send(Server.teams.rename(id, calls.Edit.of("Office team 0", "Elks")))
    start_season(bo, id)
    close_week(bo, id)
    haggle(bo, admin, id)
    try_deadlines(bo, id)
    probe(bo, Target { league_id: id, week: 2, athlete: best_free_agents(bo, id)[0].id })
    take_turns([admin, bo], id)
  })
}

test "nobody else can tell that a manager has a claim, not even the commissioner" with scenarios {
  set_time_limit(10m)
  two_worlds.run(
    play,
    worlds => {
      Cast { id, ann, bo, cy } = in_week_one()
      wanted = copy best_free_agents(bo, id)[0]
      target = Target { league_id: id, week: 1, athlete: wanted.id }
      _ = worlds.secretly(
        owner: bo,
        outsiders: [copy ann, copy cy, signed_in("admin")],
        () => bo.post_call(Server.bids.place(target, Offer { amount: 37 })),
      )

      for outsider in [copy ann, copy cy] { probe(outsider, target) }
      haggle(cy, bo, id)
      try_deadlines(ann, id)
      reset_a_password(ann)

      // Ann leaves a claim of her own beside it.
      bid_on(ann, id, wanted, 37)
      _ = ann.send(
        Server.bids.change(target, calls.Edit.of(Offer { amount: 37 }, Offer { amount: 1 }))
      )
      ann.send(Server.bids.reorder(target, none))
      take_turns([cy, ann], id)
    },
    except: [closing_a_week],
  )
}

test "claims stay hidden after the deadline, in a later week with a computer team" with scenarios {
  set_time_limit(10m)
  two_worlds.run(
    play,
    worlds => {
      Cast { id, ann, bo, cy } = in_preseason()
      ann.send(Server.teams.add_computer(id))
      start_season(ann, id)
      for manager in [copy ann, copy bo] { bid_on(manager, id, best_free_agents(bo, id)[0], 20) }
      close_week(ann, id)
      set_deadline(ann, id, in_march("01T09:02"))
      targets = best_free_agents(bo, id)[..3]
        .map(athlete => Target { league_id: id, week: 2, athlete: athlete.id })
      offer = Offer { amount: 37, drop: desk_of(bo, id).roster[0].id }
      _ = worlds.secretly(owner: bo, outsiders: [copy ann, copy cy], () => {
        for target in targets { bo.send(Server.bids.place(target, offer)) }
        bo.send(Server.bids.reorder(targets[0], none))
        bo.post_call(Server.bids.withdraw(targets[1], calls.Seen.of(offer)))
      })

      haggle(ann, bo, id)

      // Ann puts the deadline off once, and can't reopen the week after it has locked.
      set_deadline(ann, id, in_march("01T09:04"))
      probe(ann, targets[0])
      cy.send(Server.bids.place(targets[0], Offer { amount: 37 }))
      wait(4m)
      expect set_deadline(ann, id, in_march("01T09:30")) fails e and e.message.contains("final")
      for outsider in [copy ann, copy cy] { probe(outsider, targets[0]) }
      take_turns([cy, copy ann], id)
      reset_a_password(ann)
      expect desk_of(ann, id).is_locked
    },
    except: [closing_a_week],
  )
}

test "taking over shows nobody the old commissioner's claim" with scenarios {
  set_time_limit(10m)
  two_worlds.run(
    play,
    worlds => {
      Cast { id, ann, bo, cy } = in_week_one()
      target = Target { league_id: id, week: 1, athlete: best_free_agents(ann, id)[0].id }
      _ = worlds.secretly(
        owner: ann,
        outsiders: [copy bo, copy cy],
        () => ann.post_call(Server.bids.place(target, Offer { amount: 30 })),
      )

      haggle(bo, ann, id)
      for successor in [copy cy, copy bo] {
        move_clock(337h)
        successor.send(Server.commissioner.take_over(id, 1))
        probe(successor, target)
      }

      set_deadline(bo, id, in_march("31T20:00"))
      _ = bo.send(Server.teams.rename(id, calls.Edit.of("Elks", "Yaks")))
      reset_a_password(bo)
    },
    except: [closing_a_week],
  )
}

test "nobody else can tell that there was an offer, not even the commissioner" with scenarios {
  set_time_limit(10m)
  two_worlds.run(play, worlds => {
    Cast { id, ann, bo, cy } = in_week_one()
    (bo_id, cy_id) = (copy standing_of(bo, id).team.id, copy standing_of(cy, id).team.id)
    terms = Terms {
      gives: [desk_of(bo, id).roster[0].id],
      gets: [desk_of(cy, id).roster[0].id],
      pays: 30,
    }

    to_cy = Partner { league_id: id, week: 1, team_id: cy_id }
    _ = worlds.secretly(owner: bo, outsiders: [copy ann, signed_in("admin")], () => {
      cy.send(Server.offers.decline(make_offer(bo, cy, id, terms)))
      bo.post_call(Server.offers.make(to_cy, terms))
    })

    // Ann guesses the offer exactly, and then trades for what it names.
    for team_id in [bo_id, cy_id] {
      guess = ShownOffer { partner: Partner { ..to_cy, team_id }, number: 2, terms }
      expect ann.send(Server.offers.accept(guess, [])) fails e and e.kind is :not_found
      expect ann.send(Server.offers.decline(guess)) fails e and e.kind is :not_found
      expect ann.send(Server.offers.withdraw(guess)) fails e and e.kind is :not_found
    }

    haggle(ann, bo, id)
    close_week(ann, id)
    probe(ann, Target { league_id: id, week: 2, athlete: best_free_agents(ann, id)[0].id })
    try_deadlines(ann, id)
    take_turns([cy, copy ann], id)
    reset_a_password(ann)
  })
}

// This is meant to show the league a claim that wins.
const closing_a_week = "POST /_calls/weeks/close"

test "a claim that fails stays hidden after its week has closed" with scenarios {
  set_time_limit(10m)
  two_worlds.run(play, worlds => {
    Cast { id, ann, bo, cy } = in_week_one()
    wanted = copy best_free_agents(bo, id)[0]
    bid_on(cy, id, wanted, 50)
    target = Target { league_id: id, week: 1, athlete: wanted.id }
    _ = worlds.secretly(
      owner: bo,
      outsiders: [copy ann, copy cy],
      () => bo.post_call(Server.bids.place(target, Offer { amount: 37 })),
    )

    close_week(ann, id)
    next = Target { league_id: id, week: 2, athlete: best_free_agents(ann, id)[0].id }
    for outsider in [copy ann, copy cy] { probe(outsider, next) }
    haggle(cy, bo, id)
    try_deadlines(ann, id)
    take_turns([cy, copy ann], id)
    reset_a_password(ann)
  })
}

test "the server's log doesn't say who has bid" with scenarios {
  play(() => {
    Cast { id, bo, .. } = in_week_one()
    (bo_id, since) = (copy standing_of(bo, id).team.id, checkpoint())
    bid_on(bo, id, best_free_agents(bo, id)[0], 37)
    wait(5s)
    expect since.places_reached(bo_id).is_empty()
  })
}

test "the server's log gains no line at all from bidding, whether it's accepted or refused"
    with scenarios {
  is_locked = each(false, true)
  play(() => {
    Cast { id, ann, bo, .. } = in_week_one()
    if is_locked { set_deadline(ann, id, in_march("01T09:02")) }
    wait(3m)
    since = checkpoint()
    probe(bo, Target { league_id: id, week: 1, athlete: best_free_agents(bo, id)[0].id })
    wait(2m)
    expect since.log_lines() == [] and since.output().is_empty()
  })
}

test "the server's log gains no line from trading" with scenarios {
  play(() => {
    Cast { id, bo, cy, .. } = in_week_one()
    wait(3m)
    since = checkpoint()
    haggle(bo, cy, id)
    wait(2m)
    expect since.log_lines() == [] and since.output().is_empty()
  })
}

// The outsider withdraws an offer, declines one and accepts one. That leaves `other` with only $30,
// which makes any higher claim of theirs invalid.
fn haggle(outsider: TestClient, other: TestClient, id: Str) {
  (own, theirs) = (desk_of(outsider, id).roster[5].id, desk_of(other, id).roster[5].id)
  pays = Dollars(desk_of(other, id).left - 30)
  asked = Terms { gives: [own], gets: [theirs], receives: pays }
  _ = outsider.send(Server.trades.forecast(id, asked))
  _ = make_offer(outsider, other, id, asked)
  outsider.send(Server.offers.withdraw(outsider.send(Server.trades.tray(id)).sent[0].shown))
  offered = Terms { gives: [theirs], gets: [own], pays }
  outsider.send(Server.offers.decline(make_offer(other, outsider, id, offered)))
  make_trade(other, outsider, id, offered)
  read_everything(outsider, id)
}

// two_worlds only reads once a scene has ended, and can't make up arguments for these writes. It
// does compare every reply that an outsider gets during the scene, including a refusal.
fn probe(outsider: TestClient, target: Target) {
  (id, desk) = (copy target.league_id, desk_of(outsider, target.league_id))
  offers = [36, 37, 38].map(amount => Offer { amount: Dollars(amount), drop: desk.roster[0].id })
  var replies: List<Reply> = [outsider.post_call(Server.bids.place(target, offers[0]))]
  for i in 1..offers.size {
    read_everything(outsider, id)
    replies.push(
      outsider.post_call(Server.bids.change(target, calls.Edit.of(offers[i - 1], offers[i])))
    )
  }

  replies.push(outsider.post_call(Server.bids.reorder(target, none)))
  replies.push(outsider.post_call(Server.bids.withdraw(target, calls.Seen.of(offers[2]))))
  for reply in replies {
    expect if desk.is_locked { reply.contains("claims are locked") } else { reply.status() == 200 }
  }
}

fn read_everything(outsider: TestClient, id: Str) {
  _ = outsider.send(Server.leagues.mine())
  _ = outsider.send(Server.leagues.overview(id))
  _ = outsider.send(Server.market.desk(id))
  _ = outsider.send(Server.market.free_agents(id))
  _ = outsider.send(Server.results.log(id))
  _ = outsider.send(Server.results.report(id, none))
  _ = outsider.send(Server.seasons.standings(id))
  _ = outsider.send(Server.trades.tray(id))
  _ = outsider.send(Server.trades.log(id))
}

// Sets one, puts it off, brings it forward and tries to remove it.
fn try_deadlines(commissioner: TestClient, id: Str) {
  for time in ["03T20:00", "04T20:00", "02T20:00"] {
    set_deadline(commissioner, id, in_march(time))
  }

  expect set_deadline(commissioner, id, none) fails e and e.message.contains("can't be removed")
}

// Each takes over in turn. The week's deadline has to be no later than March 2.
fn take_turns(successors: [TestClient], id: Str) {
  for successor in successors {
    move_clock(120h)
    successor.send(Server.commissioner.take_over(id, desk_of(successor, id).week))
  }
}

// It's that of a spare account, since a reset would sign the outsider out.
fn reset_a_password(outsider: TestClient) {
  (_, since) = (joined("spare"), checkpoint())
  outsider.send(Server.reset.send_link("spare@example.com"))
  outsider.send(Server.reset.set_password(mailed_code("spare", since), "another-password"))
}

// List what a lower role may use after `except`, so that a route that's added later is refused too.
const only_for_admins = """
  /_calls/people/* except /_calls/people/list /_calls/people/invite /_calls/people/withdraw
  /_calls/people/set_disabled
  """

// This is called for each of two users, on one server. If the test can't make an export work, it
// prints a line to add here, and a release waits for that.
fn set_up_users(name: Str) -> Customer {
  (user, signed_out, admin) = (joined(name), joined("old-{name}"), signed_in("admin"))
  expect signed_out.post("/_calls/sign_out", "").status() == 204
  ((clerk, _), (leaver, leaver_id)) =
    (invited("clerk-{name}", :staff), invited("left-{name}", :staff))
  rival = joined("rival-{name}")
  play_a_week(league_of(name, user, [copy rival, copy leaver]), name, user, rival)
  _ = league_of("{name} next", user, [copy rival, copy leaver])  // This one stays in preseason.
  leave_overdue(league_of("{name} late", rival, [copy user, copy leaver]), rival, user)
  Customer {
    people: [user, rival],
    staff: [copy admin, copy clerk],  // They may see every user's data.
    staff_only: ["/_calls/people/*"],
    refused: [(signed_out, "/_calls/account/my_name"), (clerk, only_for_admins)],
    leavers: [(leaver, admin.new_call(Server.people.set_disabled(leaver_id, true)))],
  }
}

fn league_of(name: Str, commissioner: TestClient, others: [TestClient]) -> Text {
  id = commissioner.send(Server.leagues.create("{name} league", "{name} team"))
  for i, other in others {
    _ = other.send(Server.invitations.accept(code_of(commissioner, id), "{name} team {i}"))
  }

  id
}

// Leaves the league in its second week, with results to read, and a claim and two offers pending.
fn play_a_week(id: Str, name: Str, commissioner: TestClient, rival: TestClient) {
  _ = commissioner.send(Server.teams.rename(id, calls.Edit.of("{name} team", "{name} club")))
  settings = copy commissioner.send(Server.leagues.overview(id)).settings
  shorter = calls.Edit.of(settings, league.Settings { ..settings, weeks: 10 })
  _ = commissioner.send(Server.commissioner.change_settings(id, shorter))
  start_season(commissioner, id)
  free = best_free_agents(rival, id)
  bid_on(commissioner, id, free[0], 1)
  bid_on(rival, id, free[0], 2)
  close_week(commissioner, id)

  for athlete in free[1..4] { bid_on(commissioner, id, athlete, 3) }
  placed = copy desk_of(commissioner, id).claims[0]
  raised = Offer { amount: 4, drop: desk_of(commissioner, id).roster[0].id }
  commissioner.send(
    Server.bids.reorder(Target { ..placed.target, athlete: free[3].id }, free[2].id)
  )
  _ = commissioner.send(Server.bids.change(placed.target, calls.Edit.of(placed.offer, raised)))
  commissioner.send(Server.bids.withdraw(placed.target, calls.Seen.of(raised)))
  set_deadline(commissioner, id, in_march("20T20:00"))
  haggle(commissioner, rival, id)
  bid_on(commissioner, id, free[4], 5, desk_of(commissioner, id).roster[0])
  terms = Terms {
    gives: [desk_of(commissioner, id).roster[5].id],
    gets: [desk_of(rival, id).roster[5].id],
  }

  all_in = Terms { ..terms, pays: Dollars(desk_of(commissioner, id).left) }
  expect not commissioner.send(Server.trades.forecast(id, all_in)).is_empty()
  _ = make_offer(commissioner, rival, id, terms)
  _ = make_offer(rival, commissioner, id, Terms { gives: terms.gets, gets: terms.gives })
}

// The league is taken over, and then left until it can be again.
fn leave_overdue(id: Str, commissioner: TestClient, successor: TestClient) {
  start_season(commissioner, id)
  set_deadline(commissioner, id, Clock.now() + 1h)
  wait(74h)
  successor.send(Server.commissioner.take_over(id, 1))
  wait(73h)
}
