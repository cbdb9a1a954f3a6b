// What's saved of a league. A form shows the message that follows each `where`.
import ./game/athletes { Athlete }
import ./game/ledger { Dollars, Ledger, Move, Side, Trade }
import ./names { Name }

pub type Allowance = Int where 1 <= it <= 1_000, "Choose an allowance from $1 to $1,000."
pub type RosterLimit = Int where 6 <= it <= 12, "Choose a roster limit from 6 to 12."
pub type SeasonLength = Int where 1 <= it <= 26, "Choose from 1 to 26 weeks."

// What the commissioner chooses.
pub data Settings {
  name: Name,
  allowance: Allowance = 100,
  roster_limit: RosterLimit = 7,
  weeks: SeasonLength = 14,
}

// Whoever has `invite_code` can join. `changed_hands_at` is when the commissioner's job last did.
pub data League {
  commissioner_id: Text,
  invite_code: Text,
  settings: Settings,
  changed_hands_at: Moment? = none,
}

pub data Team { name: Name, is_computer: Bool = false }

// `week` is the one that's open for claims, until it has passed `last_week`.
pub data Season {
  week: Int,
  last_week: SeasonLength,
  ledger: Ledger,
  athletes: List<Athlete>,
  deadline: Moment? = none,
  started_at: Moment? = none,  // Older releases didn't record this.
}

pub fn Season.is_over(self) -> Bool { @week > @last_week }

pub fn Season.is_locked(self, now: Moment) -> Bool { @deadline is some(at) and now >= at }

pub fn Season.free_agents(self) -> List<Int> {
  List.filled_by(@athletes.size, id => id).filter(id => @ledger.is_free(id))
}

// What the whole league sees of a week that has been settled. `points` has each team's score.
pub data ClosedWeek { closed_at: Moment, moves: List<Move>, points: Map<Text, Int> = Map() }

// A trade as one of its managers sees it. `drops` are their own.
pub data Terms {
  gives: List<Int> = [],
  gets: List<Int> = [],
  pays: Dollars = 0,
  receives: Dollars = 0,
  drops: List<Int> = [],
}

// The trade that these terms make if `sender` offers them.
pub fn Terms.trade(self, sender: Str, receiver: Str, receiver_drops: [Int] = []) -> Trade {
  Trade {
    sender: Side { team: sender, gives: @gives, pays: @pays, drops: @drops },
    receiver: Side { team: receiver, gives: @gets, pays: @receives, drops: receiver_drops },
  }
}

// An offer that has lapsed is still saved as open, so ask `phase` whether it really is.
pub type OfferStatus = open | withdrawn | declined | accepted

// `number` counts one team's offers to another, so that two on the same terms can be told apart.
pub data TradeOffer { week: Int, number: Int, terms: Terms, status: OfferStatus = :open }

pub type OfferPhase =
  | open    // It can still be withdrawn or answered.
  | ended   // One of its managers has ended it, as its status says.
  | lapsed  // It was open when this week's claims locked.
  | bygone  // Its week has closed.

pub fn TradeOffer.phase(self, season: Season, now: Moment) -> OfferPhase {
  if @week != season.week { return :bygone }
  if @status is not :open { return :ended }
  if season.is_locked(now) { :lapsed } else { :open }
}
