import messages

with Intl = messages.English {}

fn athletes(positions: [Position]) -> List<Profile> {
  List.filled_by(positions.size, id => Profile {
    id,
    name: "Abe",
    position: positions[id],
    club: "Dry Fork",
    projection: 1,
    last_score: none,
    season_points: 0,
  })
}

test "only a change that makes or deepens a hole is warned of" {
  roster = athletes([:quarterback, :quarterback, :running_back, :receiver, :receiver])
  expect warning(roster, [], []) is none and warning(roster, [0], []) is none
  expect warning(roster, [2], athletes([:running_back])) is none
  expect warning(roster, [2], athletes([:tight_end])) == "This would leave you with no RB."
  expect warning(roster, [0, 1, 3], []) == "This would leave you with no QB and only 1 WR."
}
