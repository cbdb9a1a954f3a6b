import random
import ./athletes

test "every team gets one lineup, and no two athletes share a name" (seed: u8) {
  teams = List.filled_by(each(2, 5, 12), i => "team {i}")
  var rng = random.new(seed), ledger = Ledger(100, 6, teams)
  pool = athletes.invent(teams.size, edit rng)
  deal(edit ledger, pool)
  expect Set.of(pool.map(athlete => athlete.name)).size == pool.size
  expect ledger.owners.size * 2 < pool.size and ledger.priority == teams
  for team in teams {
    labels = ledger.roster(team).map(id => Text(pool[id].position.label))
    expect labels.sorted() == ["QB", "RB", "RB", "TE", "WR", "WR"]
    expect ledger.left(team) == 100
  }
}

test "the worst priority picks first, and then last" {
  var rng = random.new(1), ledger = Ledger(100, 6, ["ann", "bo"])
  pool = athletes.invent(2, edit rng)
  deal(edit ledger, pool)
  (quarterbacks, backs) = (best_first(pool, :quarterback), best_first(pool, :running_back))
  expect not ledger.owners.has(quarterbacks[0])
  expect ledger.owners.get(quarterbacks[1]) == "bo" and ledger.owners.get(backs[1]) == "ann"
}
