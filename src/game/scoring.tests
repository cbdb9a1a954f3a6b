fn scorer(position: Position, latest: Int) -> Athlete {
  Athlete { name: "Kit", position, club: "Dry Fork", projection: 1, scores: [99, latest] }
}

test "only the best at each position count, and an empty position scores nothing" {
  roster = [
    scorer(:quarterback, 20), scorer(:quarterback, 30),
    scorer(:running_back, 4), scorer(:running_back, 9), scorer(:running_back, 7),
    scorer(:receiver, 11),
  ]
  expect lineup_points(roster) == 30 + 9 + 7 + 11
  expect lineup_points([]) == 0
}

test "each athlete plays once a week, and never scores below zero" (seed: u8) {
  var rng = random.new(seed), pool: List<Athlete> = [scorer(:tight_end, 0)]
  for _ in 0..26 { play_games(edit pool, edit rng) }
  expect pool[0].scores.size == 2 + 26 and pool[0].scores.all(score => score >= 0)
}
