// That claims and offers stay hidden, where secrecy.stet's proofs don't reach. See timing.tests for
// when answers come, and server_log.tests for the server's log.
import server/scenarios { move_clock, wait }
import server/two_worlds
import ./kit/accounts { signed_in }
import ./kit/common { in_march }
import ./kit/outsider { haggle, probe, reset_a_password, take_turns, try_deadlines }
import ./kit/scene {
  Cast, best_free_agents, bid_on, close_week, desk_of, in_preseason, in_week_one, make_offer,
  set_deadline, standing_of, start_season,
}
import ./kit/timeline { Timeline, Who }
import ./kit/wishes { Wish, Wishes, claims_for, closed_with, league_for_wishes, settled_bids }
import ./main { play }

// ## Through the whole server
// These play a scene twice, changing only a secret, and fail if any route then sends an outsider
// something different.

// This is meant to show the league a claim that wins.
const closing_a_week = "POST /_calls/weeks/close"

test "nobody else can tell that a manager has a claim, not even the commissioner" with scenarios {
  set_time_limit(10m)
  two_worlds.run(
    play,
    worlds => {
      Cast { id, ann, bo, cy } = in_week_one()
      wanted = copy best_free_agents(bo, id)[0]
      target = Target { league_id: id, week: 1, athlete: wanted.id }
      _ = worlds.secretly(
        owner: bo,
        outsiders: [copy ann, copy cy, signed_in("admin")],
        () => bo.post_call(Server.bids.place(target, Stake { amount: 37 })),
      )

      for outsider in [copy ann, copy cy] { probe(outsider, target) }
      haggle(cy, bo, id)
      try_deadlines(ann, id)
      reset_a_password(ann)

      // Ann leaves a claim of her own beside it.
      bid_on(ann, id, wanted, 37)
      _ = ann.send(
        Server.bids.change(target, calls.Edit.of(Stake { amount: 37 }, Stake { amount: 1 }))
      )
      ann.send(Server.bids.reorder(target, none))
      take_turns([cy, ann], id)
    },
    except: [closing_a_week],
  )
}

test "claims stay hidden after the deadline, in a later week with a computer team" with scenarios {
  set_time_limit(10m)
  two_worlds.run(
    play,
    worlds => {
      Cast { id, ann, bo, cy } = in_preseason()
      ann.send(Server.teams.add_computer(id))
      start_season(ann, id)
      for manager in [copy ann, copy bo] { bid_on(manager, id, best_free_agents(bo, id)[0], 20) }
      close_week(ann, id)
      set_deadline(ann, id, in_march("01T09:02"))
      targets = best_free_agents(bo, id)[..3]
        .map(athlete => Target { league_id: id, week: 2, athlete: athlete.id })
      stake = Stake { amount: 37, drop: desk_of(bo, id).roster[0].id }
      _ = worlds.secretly(owner: bo, outsiders: [copy ann, copy cy], () => {
        for target in targets { bo.send(Server.bids.place(target, stake)) }
        bo.send(Server.bids.reorder(targets[0], none))
        bo.post_call(Server.bids.withdraw(targets[1], calls.Seen.of(stake)))
      })

      haggle(ann, bo, id)

      // Ann puts the deadline off once, and can't reopen the week after it has locked.
      set_deadline(ann, id, in_march("01T09:04"))
      probe(ann, targets[0])
      cy.send(Server.bids.place(targets[0], Stake { amount: 37 }))
      wait(4m)
      expect set_deadline(ann, id, in_march("01T09:30")) fails e and e.message.contains("final")
      for outsider in [copy ann, copy cy] { probe(outsider, targets[0]) }
      take_turns([cy, copy ann], id)
      reset_a_password(ann)
      expect desk_of(ann, id).is_locked
    },
    except: [closing_a_week],
  )
}

test "taking over shows nobody the old commissioner's claim" with scenarios {
  set_time_limit(10m)
  two_worlds.run(
    play,
    worlds => {
      Cast { id, ann, bo, cy } = in_week_one()
      target = Target { league_id: id, week: 1, athlete: best_free_agents(ann, id)[0].id }
      _ = worlds.secretly(
        owner: ann,
        outsiders: [copy bo, copy cy],
        () => ann.post_call(Server.bids.place(target, Stake { amount: 30 })),
      )

      haggle(bo, ann, id)
      for successor in [copy cy, copy bo] {
        move_clock(337h)
        successor.send(Server.commissioner.take_over(id, 1))
        probe(successor, target)
      }

      set_deadline(bo, id, in_march("31T20:00"))
      _ = bo.send(Server.teams.rename(id, calls.Edit.of("Elks", "Yaks")))
      reset_a_password(bo)
    },
    except: [closing_a_week],
  )
}

test "nobody else can tell that there was an offer, not even the commissioner" with scenarios {
  set_time_limit(10m)
  two_worlds.run(play, worlds => {
    Cast { id, ann, bo, cy } = in_week_one()
    (bo_id, cy_id) = (copy standing_of(bo, id).team.id, copy standing_of(cy, id).team.id)
    terms = Terms {
      gives: [desk_of(bo, id).roster[0].id],
      gets: [desk_of(cy, id).roster[0].id],
      pays: 30,
    }

    to_cy = Partner { league_id: id, week: 1, team_id: cy_id }
    _ = worlds.secretly(owner: bo, outsiders: [copy ann, signed_in("admin")], () => {
      cy.send(Server.offers.decline(make_offer(bo, cy, id, terms)))
      bo.post_call(Server.offers.make(to_cy, terms))
    })

    // Ann guesses the offer exactly, and then trades for what it names.
    for team_id in [bo_id, cy_id] {
      guess = ShownOffer { partner: Partner { ..to_cy, team_id }, number: 2, terms }
      expect ann.send(Server.offers.accept(guess, [])) fails e and e.kind is :not_found
      expect ann.send(Server.offers.decline(guess)) fails e and e.kind is :not_found
      expect ann.send(Server.offers.withdraw(guess)) fails e and e.kind is :not_found
    }

    haggle(ann, bo, id)
    close_week(ann, id)
    probe(ann, Target { league_id: id, week: 2, athlete: best_free_agents(ann, id)[0].id })
    try_deadlines(ann, id)
    take_turns([cy, copy ann], id)
    reset_a_password(ann)
  })
}

test "a claim that fails stays hidden after its week has closed" with scenarios {
  set_time_limit(10m)
  two_worlds.run(play, worlds => {
    Cast { id, ann, bo, cy } = in_week_one()
    wanted = copy best_free_agents(bo, id)[0]
    bid_on(cy, id, wanted, 50)
    target = Target { league_id: id, week: 1, athlete: wanted.id }
    _ = worlds.secretly(
      owner: bo,
      outsiders: [copy ann, copy cy],
      () => bo.post_call(Server.bids.place(target, Stake { amount: 37 })),
    )

    close_week(ann, id)
    next = Target { league_id: id, week: 2, athlete: best_free_agents(ann, id)[0].id }
    for outsider in [copy ann, copy cy] { probe(outsider, next) }
    haggle(cy, bo, id)
    try_deadlines(ann, id)
    take_turns([cy, copy ann], id)
    reset_a_password(ann)
  })
}

// ## Once a week has closed
// These call the exports directly, so that they can try many generated weeks.

test "once a week has closed, it's as if nobody else had made a claim that failed" (
  wishes: Wishes,
  seed: u8,
  viewer: Who,
) {
  opening = league_for_wishes(seed)
  claims = claims_for(opening, wishes)
  here = closed_with(opening, claims, seed)

  // The log is meant to show that there was a tie.
  visible = claims.filter(placed => {
    verdict =
      here.report(placed.who).claims.first_where(it => it.athlete.name == placed.athlete)?.verdict
    placed.who == viewer.id or verdict is some(:won | :lost_tie)
  })

  expect_alike(viewer, here, closed_with(opening, visible, seed))
}

fn expect_alike(viewer: Who, here: Timeline, there: Timeline) {
  user = backend.fake_user(viewer.id)
  for asked in [
    Query.my_leagues,
    :overview("L"),
    :desk("L"),
    :free_agents("L"),
    :report("L", 1),
    :log("L"),
    :standings("L"),
  ] {
    expect asked.run(user, here.db, here.now) == asked.run(user, there.db, there.now)
  }
}

// The test above keeps every claim that lost a tie, so it would let the log name their managers.
test "the winner of a tie can't tell who lost it, how many did, or whom they'd have dropped" (
  seed: u8,
) {
  opening = league_for_wishes(seed)
  [first, second, third] =
    Who.all.sorted_by(it => opening.desk(it.id).priority) else panic("not three managers")
  winning = Wish { person: first, athlete: 0, price: 3, drop: none }
  (plain, dropping) =
    (Wish { ..winning, person: second }, Wish { ..winning, person: third, drop: true })
  rivals: List<Wish> = if each(true, false) { [dropping] } else { [plain, dropping] }
  here = closed_with(opening, claims_for(opening, [plain, winning]), seed)
  there = closed_with(opening, claims_for(opening, rivals + [winning]), seed)
  expect there.report(third.id).claims[0].verdict is :lost_tie
  expect_alike(first, here, there)
}

test "a computer team bids the same whatever the managers have bid" (wishes: Wishes, seed: u8) {
  opening = league_for_wishes(seed)
  quiet = closed_with(opening, [], seed)
  busy = closed_with(opening, claims_for(opening, wishes), seed)
  expect not settled_bids(quiet, "Tin").is_empty()
  expect settled_bids(busy, "Tin") == settled_bids(quiet, "Tin")
}
