import server/scenarios { TestClient, anonymous }
import ./account { joined, signed_in }
import ./main { play }
import ./market { best_free_agents, bid_on, desk_of }
import ./seasons { Cast, in_preseason, in_week_one }

with scenarios

fn refusal(client: TestClient, target: Target, amount: Dollars, drop: Int? = none) -> Text {
  client.send(Server.bids.place(target, Offer { amount, drop })) catch e { return e.message }
  "It was accepted."
}

test "a claim that couldn't win is refused, with the reason" {
  play(() => {
    Cast { id, ann, bo, .. } = in_week_one()
    target = Target { league_id: id, week: 1, athlete: best_free_agents(bo, id)[0].id }
    anns = copy desk_of(ann, id).roster[0]
    expect refusal(bo, target, 101) == "You only have $100 left."
    expect refusal(bo, target, 5, anns.id) == "That athlete isn't on your roster."
    expect refusal(bo, Target { ..target, athlete: anns.id }, 5)
      == "{anns.name} is already on a roster."
    for athlete in [-1, 48] {
      expect refusal(bo, Target { ..target, athlete }, 5) == "There's no such athlete."
    }

    expect refusal(bo, Target { ..target, week: 2 }, 5) == "Week 2 hasn't opened yet."
    expect desk_of(bo, id).claims.is_empty()
    expect refusal(bo, target, 100) == "It was accepted."
    expect refusal(bo, target, 0).starts_with("You already have a claim")
  })
}

test "nobody bids before the season, or from outside the league" {
  play(() => {
    Cast { id, bo, .. } = in_preseason()
    target = Target { league_id: id, week: 1, athlete: 0 }
    expect refusal(bo, target, 5) == "The season hasn't started yet."
    for stranger in [joined("Di"), signed_in("admin")] {
      expect refusal(stranger, target, 5) == "That isn't one of your leagues."
      expect stranger.send(Server.market.desk(id)) fails e and e.kind is :not_found
    }

    expect anonymous().send(Server.market.desk(id)) fails e and e.kind is :signed_out
  })
}

test "a claim isn't changed or withdrawn by someone else, or from a screen that's behind" {
  play(() => {
    Cast { id, ann, bo, .. } = in_week_one()
    bid_on(bo, id, best_free_agents(bo, id)[0], 5)
    seen = copy desk_of(bo, id).claims[0]
    withdrawing = Server.bids.withdraw(seen.target, Seen.of(seen.offer))
    raising = Server.bids.change(seen.target, Edit.of(seen.offer, Offer { amount: 9 }))
    expect ann.send(withdrawing) fails e and e.kind is :not_found
    expect ann.send(raising) fails e and e.kind is :not_found
    expect bo.send(Server.bids.change(seen.target, Edit.of(seen.offer, Offer {
      amount: 101,
    }))) fails e and e.message == "You only have $100 left."

    _ = bo.send(Server.bids.change(seen.target, Edit.of(seen.offer, Offer { amount: 7 })))
    expect bo.send(raising) fails e and e.code == "changed_elsewhere"
    expect bo.send(withdrawing) fails e and e.code == "changed_elsewhere"
    expect desk_of(bo, id).claims.map(it => it.offer.amount) == [7]
  })
}

test "a manager orders their equal bids, but can't put one ahead of a higher bid" {
  play(() => {
    Cast { id, bo, .. } = in_week_one()
    free = best_free_agents(bo, id)
    for i, amount in [5, 5, 60, 5] { bid_on(bo, id, free[i], amount) }
    last = Target { league_id: id, week: 1, athlete: free[3].id }
    for (before, order) in [
      (some(free[2].id), [2, 3, 0, 1]),
      (some(free[1].id), [2, 0, 3, 1]),
      (none, [2, 0, 1, 3]),
    ] {
      bo.send(Server.bids.reorder(last, before))
      expect desk_of(bo, id).claims.map(it => it.athlete.id) == order.map(i => free[i].id)
    }
  })
}

test "a claim that's moved up from a screen that's behind doesn't end up last" {
  play(() => {
    Cast { id, bo, .. } = in_week_one()
    for athlete in best_free_agents(bo, id)[..3] { bid_on(bo, id, athlete, 5) }
    [first, second, third] = desk_of(bo, id).claims else panic("not three claims")
    bo.send(Server.bids.withdraw(first.target, Seen.of(first.offer)))
    reply = bo.post_call(Server.bids.reorder(second.target, first.athlete.id))
    expect desk_of(bo, id).claims.map(it => it.athlete.id) == [second.athlete.id, third.athlete.id]
    expect reply.contains("Your claims have changed")
  })
}
