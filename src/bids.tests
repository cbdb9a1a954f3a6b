import sim
import tasks
import server/scenarios { TestClient, anonymous }
import ./kit/accounts { joined, signed_in }
import ./kit/common { refusal_of }
import ./kit/scene { Cast, best_free_agents, bid_on, desk_of, in_preseason, in_week_one }
import ./kit/timeline { Timeline }
import ./main { play }
import ./market

with scenarios

// Unlike `bid_on`, this can name any week or athlete.
fn send_bid(client: TestClient, target: Target, amount: Dollars, drop: Int? = none) {
  client.send(Server.bids.place(target, Stake { amount, drop }))
}

test "a claim that couldn't win is refused, with the reason" {
  play(() => {
    Cast { id, ann, bo, .. } = in_week_one()
    target = Target { league_id: id, week: 1, athlete: best_free_agents(bo, id)[0].id }
    anns = copy desk_of(ann, id).roster[0]
    expect refusal_of(() => send_bid(bo, target, 101)) == "You only have $100 left."
    expect refusal_of(() => send_bid(bo, target, 5, anns.id))
      == "That athlete isn't on your roster."
    expect refusal_of(() => send_bid(bo, Target { ..target, athlete: anns.id }, 5))
      == "{anns.name} is already on a roster."
    for athlete in [-1, 48] {
      expect refusal_of(() => send_bid(bo, Target { ..target, athlete }, 5))
        == "There's no such athlete."
    }

    expect refusal_of(() => send_bid(bo, Target { ..target, week: 2 }, 5))
      == "Week 2 hasn't opened yet."
    expect desk_of(bo, id).claims.is_empty()
    expect refusal_of(() => send_bid(bo, target, 100)) is none
    expect refusal_of(() => send_bid(bo, target, 0))
      == "You already have a claim for this athlete. Change that one instead."
  })
}

test "nobody bids before the season, or from outside the league" {
  play(() => {
    Cast { id, bo, .. } = in_preseason()
    target = Target { league_id: id, week: 1, athlete: 0 }
    expect refusal_of(() => send_bid(bo, target, 5)) == "The season hasn't started yet."
    for stranger in [joined("Di"), signed_in("admin")] {
      expect refusal_of(() => send_bid(stranger, target, 5)) == "That isn't one of your leagues."
      expect stranger.send(Server.market.desk(id)) fails e and e.kind is :not_found
    }

    expect anonymous().send(Server.market.desk(id)) fails e and e.kind is :signed_out
  })
}

test "a claim isn't changed or withdrawn by someone else, or from a screen that's behind" {
  play(() => {
    Cast { id, ann, bo, .. } = in_week_one()
    bid_on(bo, id, best_free_agents(bo, id)[0], 5)
    seen = copy desk_of(bo, id).claims[0]
    withdrawing = Server.bids.withdraw(seen.target, Seen.of(seen.offer))
    raising = Server.bids.change(seen.target, Edit.of(seen.offer, Stake { amount: 9 }))
    expect ann.send(withdrawing) fails e and e.kind is :not_found
    expect ann.send(raising) fails e and e.kind is :not_found
    expect bo.send(Server.bids.change(seen.target, Edit.of(seen.offer, Stake {
      amount: 101,
    }))) fails e and e.message == "You only have $100 left."

    _ = bo.send(Server.bids.change(seen.target, Edit.of(seen.offer, Stake { amount: 7 })))
    expect bo.send(raising) fails e and e.code == "changed_elsewhere"
    expect bo.send(withdrawing) fails e and e.code == "changed_elsewhere"
    expect desk_of(bo, id).claims.map(it => it.offer.amount) == [7]
  })
}

test "a manager orders their equal bids, but can't put one ahead of a higher bid" {
  play(() => {
    Cast { id, bo, .. } = in_week_one()
    free = best_free_agents(bo, id)
    for i, amount in [5, 5, 60, 5] { bid_on(bo, id, free[i], amount) }
    last = Target { league_id: id, week: 1, athlete: free[3].id }
    expect bo.send(Server.bids.reorder(last, free[2].id)) fails e and e.kind is :invalid
    for (before, order) in [
      (some(free[0].id), [2, 3, 0, 1]),
      (some(free[1].id), [2, 0, 3, 1]),
      (none, [2, 0, 1, 3]),
    ] {
      bo.send(Server.bids.reorder(last, before))
      expect desk_of(bo, id).claims.map(it => it.athlete.id) == order.map(i => free[i].id)
    }
  })
}

test "a claim that's moved up from a screen that's behind doesn't end up last" {
  play(() => {
    Cast { id, bo, .. } = in_week_one()
    for athlete in best_free_agents(bo, id)[..3] { bid_on(bo, id, athlete, 5) }
    [first, second, third] = desk_of(bo, id).claims else panic("not three claims")
    bo.send(Server.bids.withdraw(first.target, Seen.of(first.offer)))
    reply = bo.post_call(Server.bids.reorder(second.target, first.athlete.id))
    expect desk_of(bo, id).claims.map(it => it.athlete.id) == [second.athlete.id, third.athlete.id]
    expect reply.contains("Your claims have changed")
  })
}

test "a bid can't be saved in another team's name" {
  sim.allow_panics(1)
  team = each("Bo", "Cy")
  was_saved = tasks.isolated(() => {
    var db = Timeline.in_week_one().db
    bo = access.manager(db, backend.fake_user("Bo"), "L")
    db.save_own_bids(bo, 1, [Bid { team, athlete: 0, amount: 5 }])
    true
  }) catch _ {
    false
  }

  expect was_saved == (team == "Bo")
}

// ## A plain model of the order
// A manager has a queue of athletes at each price. A step may name any athlete, as it could from a
// screen that's behind.

type Pick = Int where 0 <= it <= 3
type Price = Int where 0 <= it <= 2
type Step = place(Price) | change(Price) | withdraw | move(before: Pick?)

// Returns whether the step is accepted.
fn model_step(edit queues: List<List<Pick>>, pick: Pick, step: Step) -> Bool {
  price = queues.find_where(queue => queue.has(pick)) else {
    :place(asked) = step else return false
    queues[asked].push(pick)
    return true
  }

  var rest = queues[price].filter(other => other != pick)
  match step {
    :place(_) => return false
    :change(asked) if asked > price => queues[asked].push(pick)
    :change(asked) if asked < price => queues[asked].insert(0, pick)
    :change(_) => return true
    :withdraw => {}
    :move(none) => rest.push(pick)
    :move(some(next)) => {
      position = rest.find(next) else return false
      rest.insert(position, pick)
    }
  }

  queues[price] = rest
  true
}

// `free` has the free agents' names.
fn real_step(edit league: Timeline, free: [Text], pick: Pick, step: Step) {
  match step {
    :place(price) => league.bid_on("Bo", free[pick], Dollars(price))
    :change(price) => league.change_claim("Bo", free[pick], Dollars(price))
    :withdraw => league.withdraw_claim("Bo", free[pick])
    :move(before) => league.move_claim("Bo", free[pick], before.map(next => free[next]))
  }
}

test "each step leaves claims just where the manager asked, or is refused" (
  steps: List<(Pick, Step)>,
) {
  var league = Timeline.drafted(1), queues = List.filled(3, List<Pick>())
  free = league.free_agents().map(athlete => athlete.name)
  opening: List<(Pick, Step)> = [(0, :place(1)), (1, :place(1)), (2, :place(1))]
  for (pick, step) in opening + steps {
    refusal = refusal_of(() => real_step(edit league, free, pick, step))
    expect (refusal is none) == model_step(edit queues, pick, step)

    var expected = List<(Int, Text)>()
    for price, queue in reverse queues {
      expected.extend(queue.map(queued => (price, free[queued])))
    }

    expect league.desk("Bo").claims.map(it => (Int(it.offer.amount), it.athlete.name)) == expected
  }
}
