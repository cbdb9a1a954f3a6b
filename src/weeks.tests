import tasks
import server/scenarios { kill, start }
import ./bids { Stake, Target }
import ./kit/scene { Cast, best_free_agents, bid_on, close_week, desk_of, in_week_one }
import ./main { play }
import ./market { Desk }
import ./results

with scenarios

// For the kit, which can't see a Closing's fields.
pub fn closing_with_seed(desk: Desk, seed: Int) -> Closing {
  Closing { league_id: desk.league_id, week: desk.week, deadline: desk.deadline, seed }
}

test "claims outlast a restart, and the highest is awarded when the week closes" {
  play(() => {
    Cast { id, ann, bo, .. } = in_week_one()
    (star, spare) = (copy best_free_agents(bo, id)[0], copy desk_of(bo, id).roster[0])
    bid_on(ann, id, star, 20)
    bid_on(bo, id, star, 21, spare)
    kill()
    start([])
    close_week(ann, id)

    expect desk_of(ann, id).left == 100 and desk_of(bo, id).left == 79
    expect desk_of(bo, id).roster.any(it => it.id == star.id)
    expect best_free_agents(bo, id).any(it => it.id == spare.id)
    expect desk_of(ann, id).week == 2 and desk_of(ann, id).claims.is_empty()
  })
}

test "a manager's order decides which of their equal bids takes their last spot" {
  (favorite, has_rival) = (each(0, 1, 2), each(false, true))
  play(() => {
    Cast { id, ann, bo, cy } = in_week_one()
    free = best_free_agents(bo, id)
    for athlete in free[..3] { bid_on(bo, id, athlete, 5) }
    if favorite > 0 {
      target = Target { league_id: id, week: 1, athlete: free[favorite].id }
      bo.send(Server.bids.reorder(target, free[0].id))
    }

    if has_rival { bid_on(cy, id, free[favorite], 6) }
    close_week(ann, id)

    fallback = if favorite == 0 { 1 } else { 0 }
    signings = bo.send(Server.results.log(id)).filter(move => move.team == "Elks")
    expect signings.map(move => move.athlete.id)
      == [free[if has_rival { fallback } else { favorite }].id]
  })
}

test "only the commissioner closes a week, and only once" {
  play(() => {
    Cast { id, ann, bo, .. } = in_week_one()
    closing = Server.weeks.close(id, 1, none)
    expect bo.send(closing) fails e and e.message == "Only the commissioner can do that."
    ann.send(closing)
    expect ann.send(closing) fails e and e.message == "Week 1 has already closed."
  })
}

test "a claim can't be changed or withdrawn once its week has closed" {
  play(() => {
    Cast { id, ann, bo, .. } = in_week_one()
    bid_on(bo, id, best_free_agents(bo, id)[0], 50)
    seen = copy desk_of(bo, id).claims[0]
    close_week(ann, id)
    expect bo.send(Server.bids.withdraw(seen.target, calls.Seen.of(seen.offer))) fails e
      and e.message == "Week 1 has already closed."
    lowering = calls.Edit.of(seen.offer, Stake { amount: 1 })
    expect bo.send(Server.bids.change(seen.target, lowering)) fails e
      and e.message == "Week 1 has already closed."
  })
}

test "a full roster has to name a drop, and nothing is open after the last week" {
  play(() => {
    Cast { id, ann, bo, .. } = in_week_one()
    free = best_free_agents(bo, id)
    bid_on(bo, id, free[0], 0)
    close_week(ann, id)
    expect bid_on(bo, id, free[1], 0) fails e and e.message.starts_with("Your roster is full")
    for _ in 2..=14 { close_week(ann, id) }
    late = Target { league_id: id, week: 15, athlete: free[1].id }
    expect ann.send(Server.bids.place(late, Stake { amount: 0 })) fails e
      and e.message == "The season is over."
    expect ann.send(Server.weeks.close(id, 15, none)) fails e and e.message == "The season is over."
  })
}

test "claims that race with two closings are each either settled or refused" {
  set_time_limit(120s)
  play(() => {
    Cast { id, ann, bo, cy } = in_week_one()
    (bidders, free) = ([bo, cy], best_free_agents(ann, id))
    replies = simulate(only: [], () => tasks.map_index(4, i => {
      if i >= 2 { return ann.post_call(Server.weeks.close(id, 1, none)) }
      target = Target { league_id: id, week: 1, athlete: free[i].id }
      bidders[i].post_call(Server.bids.place(target, Stake { amount: 10 }))
    }))

    expect replies[2..].count(reply => reply.status() == 200) == 1
    for i, bidder in bidders {
      desk = desk_of(bidder, id)
      expect desk.week == 2 and desk.claims.is_empty()
      expect desk.left == (if replies[i].status() == 200 { 90 } else { 100 })
    }
  })
}

test "a week is settled once, even if the server crashes or its disk fails" {
  set_time_limit(120s)
  play(() => {
    Cast { id, ann, bo, .. } = in_week_one()
    bid_on(bo, id, best_free_agents(bo, id)[0], 10)
    same_call = ann.with_header("idempotency-key", "first-closing")
    _ = simulate(() => same_call.post_call(Server.weeks.close(id, 1, none)))
    same_call.send(Server.weeks.close(id, 1, none))
    desk = desk_of(bo, id)
    expect (desk.week, desk.left, desk.roster.size) == (2, 90, 7)
  })
}
