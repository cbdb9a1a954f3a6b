// Tells a manager, in words, how each of their claims ended.
import ../share/isolation { isolated }
import ../share/verdict { Verdict }
import ./game/ledger { Move }
import ./game/settlement { Loss }

// What a league's teams and athletes are called, by id.
pub data Names { teams: Map<Text, Text>, athletes: List<Text> }

pub fn Names.team(self, id: Str) -> Text {
  @teams.get(id) else panic("no team leaves during a season")
}

pub fn for_win(move: Move, names: Names) -> Text {
  var text = match move.bid.drop {
    some(drop) => "You dropped {names.athletes[drop]}."
    none => "This filled an open spot."
  }

  if move.won_tie {
    text += " You won a tie on priority, and so moved to the back."
  }

  text
}

pub fn for_loss(loss: Loss, names: Names) -> (Verdict, Text) {
  cause = loss.cause?.bid else return (:not_valid, for_invalid(loss, names))
  (winner, won) = (isolated(names.team(cause.team)), names.athletes[cause.athlete][..])
  match loss.obstacle {
    :athlete_taken if cause.amount > loss.bid.amount =>
      (:outbid, "{winner} won with ${cause.amount}.")
    :athlete_taken =>
      (:lost_tie, "{winner} also bid ${cause.amount}, and had better priority at that point.")
    :over_allowance(left) =>
      (:over_allowance, "After winning {won} for ${cause.amount}, you had ${left} left.")
    :drop_gone => {
      drop = loss.bid.drop else panic("only a bid that names a drop can lose it")
      (:drop_gone, "You had already dropped {names.athletes[drop]} to sign {won}.")
    }
    :roster_full =>
      (:roster_full, "{won} had taken your last open spot, and this claim named nobody to drop.")
    :on_hold => panic("no winning bid puts an athlete on hold")
  }
}

// A claim is valid when it's placed, so only a trade can rule it out before anything is awarded.
fn for_invalid(loss: Loss, names: Names) -> Text {
  match (loss.obstacle, loss.bid.drop) {
    (:over_allowance(left), _) => "A trade left you only ${left}."
    (:drop_gone, some(drop)) =>
      "A trade took {names.athletes[drop]}, whom this claim would have dropped."
    (:roster_full, _) => "A trade filled your roster, and this claim named nobody to drop."
    else => "It wasn't valid when the week closed."
  }
}
