// Whoever reads the server's log may also play, so it says nothing of bidding or trading. What it
// does say of the staff is in people.tests.
import server/scenarios { checkpoint, wait }
import ./bids { Target }
import ./kit/common { in_march }
import ./kit/outsider { haggle, probe }
import ./kit/scene { Cast, best_free_agents, bid_on, in_week_one, set_deadline, standing_of }
import ./main { play }

test "the server's log doesn't say who has bid" with scenarios {
  play(() => {
    Cast { id, bo, .. } = in_week_one()
    (bo_id, since) = (copy standing_of(bo, id).team.id, checkpoint())
    bid_on(bo, id, best_free_agents(bo, id)[0], 37)
    wait(5s)
    expect since.places_reached(bo_id).is_empty()
  })
}

test "the server's log gains no line at all from bidding, whether it's accepted or refused"
    with scenarios {
  is_locked = each(false, true)
  play(() => {
    Cast { id, ann, bo, .. } = in_week_one()
    if is_locked { set_deadline(ann, id, in_march("01T09:02")) }
    wait(3m)
    since = checkpoint()
    probe(bo, Target { league_id: id, week: 1, athlete: best_free_agents(bo, id)[0].id })
    wait(2m)
    expect since.log_lines() == [] and since.output().is_empty()
  })
}

test "the server's log gains no line from trading" with scenarios {
  play(() => {
    Cast { id, bo, cy, .. } = in_week_one()
    wait(3m)
    since = checkpoint()
    haggle(bo, cy, id)
    wait(2m)
    expect since.log_lines() == [] and since.output().is_empty()
  })
}
