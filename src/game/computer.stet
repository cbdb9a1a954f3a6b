// How a computer team bids. It's given only what every manager can see.
import random { Rng }
import ./athletes { Athlete }
import ./ledger { Bid, Dollars, Ledger }

const bids_per_week = 3

// What to call each computer team that's added.
pub const team_names: List<Text> = [
  "Circuit Breakers", "Tin Titans", "Rusty Sprockets", "Binary Blitz", "Copper Comets",
  "Servo Stampede", "Static Shock", "Gear Grinders", "Solder Squad", "Piston Pack",
  "Volt Vipers", "Chrome Crushers",
]

// A free agent who is projected to score `gain` more points than a starter.
data Upgrade { athlete: Int, replaces: Int, gain: Int }

// Bids a share of what's left on a few of the best upgrades. It only swaps athletes who play the
// same position, so it always has a full lineup.
pub fn bids(team: Str, ledger: Ledger, pool: [Athlete], edit rng: Rng) -> List<Bid> {
  claim every bid in result { bid.team == team }

  var shortlist = upgrades(team, ledger, pool).sorted_by(upgrade => -upgrade.gain)
  shortlist.truncate(2 * bids_per_week)
  var chosen = List<Bid>()
  for upgrade in rng.sample(shortlist, bids_per_week) {
    percent = min(100, upgrade.gain * rng.between(1, 3))
    amount = Dollars(ledger.left(team) * percent / 100)
    chosen.push(Bid { team, athlete: upgrade.athlete, amount, drop: upgrade.replaces })
  }

  chosen
}

fn upgrades(team: Str, ledger: Ledger, pool: [Athlete]) -> List<Upgrade> {
  roster = ledger.roster(team)
  var found = List<Upgrade>()
  for id, athlete in pool {
    if not ledger.is_free(id) { continue }
    rivals = roster.filter(owned => pool[owned].position == athlete.position)
    weakest = rivals.min_by(owned => pool[owned].projection) else continue
    gain = athlete.projection - pool[weakest].projection
    if gain > 0 { found.push(Upgrade { athlete: id, replaces: weakest, gain }) }
  }

  found
}
