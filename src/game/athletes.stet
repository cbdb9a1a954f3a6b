// The invented athletes. Each league has a pool of its own, and an athlete's id is their place in
// it.
import random { Rng }
import ../../share/position { Position }

// `projection` is how many points they're expected to score in their next game.
pub data Athlete {
  name: Text,
  position: Position,
  club: Text,
  projection: Int,
  scores: List<Int> = [],
}

pub fn Athlete.last_score(self) -> Int? { @scores.last() }

const first_names = """
  Abe Amara Anders Bea Booker Cass Cormac Dax Delphine Eli Esme Fitz Gus Hollis Idris Imani Jonah
  Juno Kenji Kit Lazlo Lupe Marlo Milo Nico Noor Odell Otis Paloma Quincy Rafa Remy Sable Soren
  Tariq Thea Ugo Vance Wren Zeke
  """

const last_names = """
  Ashgrove Bellwether Brambleton Cinderby Copperwick Dunmarrow Eastermoor Fallowby Flintlock
  Galloway Hatchett Hollowell Ironwood Jessamy Kettleby Larkspur Maravelo Mossbank Nakashiro
  Northcutt Okonwe Pennywhistle Quillfeather Ravensby Rookwood Saltmarsh Stroud Tanglewood
  Thistledown Underbough Valcourt Vandergale Whitlow Winterbourne Yarrow Zabrisko
  """

const clubs: List<Text> = [
  "Alder Bay", "Brickport", "Cobalt City", "Dry Fork", "Ember Falls", "Fort Juniper",
  "Granite Shore", "High Mesa", "Iron Lake", "Juno Point",
]

// Makes enough athletes that over half are still free after the draft, but few enough that managers
// want the same ones.
pub fn invent(team_count: Size, edit rng: Rng) -> List<Athlete> {
  lineups = 2 * team_count + 2
  positions = Position.all.flat_map(position => List.filled(position.starters * lineups, position))
  var pool = List<Athlete>()
  for i, name in rng.sample(all_names(), positions.size) {
    usual = positions[i].usual_points
    pool.push(Athlete {
      name,
      position: positions[i],
      club: clubs[rng.below(clubs.size)],
      projection: rng.between(usual / 2, usual * 3 / 2),
    })
  }

  pool
}

fn all_names() -> List<Text> {
  var names = List<Text>()
  for first in first_names.words() {
    for last in last_names.words() { names.push("{first} {last}") }
  }

  names
}
