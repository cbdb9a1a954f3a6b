// Tells a manager, in words, how each of their claims ended.
import ../share/isolation { isolated }
import ../share/verdict { Verdict }
import ./directory { Directory }
import ./game/ledger { Move }
import ./game/settlement { Loss }

pub fn for_win(move: Move, directory: Directory) -> Text {
  var text = match move.bid.drop {
    some(drop) => "You dropped {directory.athlete(drop)}."
    none => "This filled an open spot."
  }

  if move.won_tie {
    text += " You won a tie on priority, and so moved to the back."
  }

  text
}

pub fn for_loss(loss: Loss, directory: Directory) -> (Verdict, Text) {
  cause = loss.cause?.bid else return (:not_valid, for_invalid(loss, directory))
  (winner, won) = (isolated(directory.team(cause.team)), directory.athlete(cause.athlete))
  match loss.obstacle {
    :athlete_taken if cause.amount > loss.bid.amount =>
      (:outbid, "{winner} won with ${cause.amount}.")
    :athlete_taken =>
      (:lost_tie, "{winner} also bid ${cause.amount}, and had better priority at that point.")
    :over_allowance(left) =>
      (:over_allowance, "After winning {won} for ${cause.amount}, you had ${left} left.")
    :drop_gone => {
      drop = loss.bid.drop else panic("only a bid that names a drop can lose it")
      (:drop_gone, "You had already dropped {directory.athlete(drop)} to sign {won}.")
    }
    :roster_full =>
      (:roster_full, "{won} had taken your last open spot, and this claim named nobody to drop.")
    :on_hold => panic("no winning bid puts an athlete on hold")
  }
}

// A claim is valid when it's placed, so only a trade can rule it out before anything is awarded.
fn for_invalid(loss: Loss, directory: Directory) -> Text {
  match (loss.obstacle, loss.bid.drop) {
    (:over_allowance(left), _) => "A trade left you only ${left}."
    (:drop_gone, some(drop)) =>
      "A trade took {directory.athlete(drop)}, whom this claim would have dropped."
    (:roster_full, _) => "A trade filled your roster, and this claim named nobody to drop."
    else => "It wasn't valid when the week closed."
  }
}
