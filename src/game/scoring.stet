// The invented games that follow each week's claims. They give managers something to bid for.
import random { Rng }
import ../../share/position { Position }
import ./athletes { Athlete }

const chance_of_new_form = 0.15

// Gives every athlete a score, and a projection for the next week.
pub fn play_games(edit pool: List<Athlete>, edit rng: Rng) {
  for edit athlete in pool {
    swing = athlete.projection / 2
    athlete.scores.push(athlete.projection + rng.between(-swing, swing))
    athlete.projection = next_projection(athlete, edit rng)
  }
}

// Most athletes drift by a point, and a few break out or slump.
fn next_projection(athlete: Athlete, edit rng: Rng) -> Int {
  usual = athlete.position.usual_points
  if rng.chance(chance_of_new_form) { return rng.between(usual / 4, usual * 7 / 4) }
  max(1, athlete.projection + rng.between(-1, 1))
}

// Managers don't set lineups. The best scorers at each position count, in their latest game.
pub fn lineup_points(roster: [Athlete]) -> Int {
  Position.all.sum(position => {
    players = roster.filter(athlete => athlete.position == position)
    scores = players.filter_map(athlete => athlete.last_score()).sorted_by(score => -score)
    scores[..min(position.starters, scores.size)].sum()
  })
}
