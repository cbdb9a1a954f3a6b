// What a manager sees while choosing their claims.
import server/backend { Now, User }
import ./access
import ./bids { Stake, Target }
import ./game/ledger { Obstacle }
import ./game/settlement
import ./marks { Marks }
import ./overdue
import ./profiles { Profile, profile }
import ./state { State }

// `invalid` is what a trade has put in its way. For a valid claim, `clash` is what would stop it if
// nobody else bid, so that the manager's earlier claims won.
pub data Claim {
  target: Target,
  offer: Stake,  // Stake says why it has this name.
  athlete: Profile,
  drop: Profile?,
  invalid: Obstacle?,
  clash: Obstacle?,
}

// The user's own team. Its claims are in the order that they'll be tried.
pub data Desk {
  league_id: Text,
  week: Int,
  deadline: Moment?,
  is_locked: Bool,
  is_overdue: Bool,
  left: Int,
  priority: Int,
  roster: List<Profile>,
  roster_limit: Int,
  claims: List<Claim>,
  marks: Marks,  // These are for every team's roster.
}

// Returns none unless a week is open.
export query desk(user: User, db: State, now: Now, league_id: Text) -> Desk? {
  // An athlete has a mark just while the user's own offers or claims make it true.
  claim if succeeds and result is some(shown) {
    db.seasons.row(league_id) is some(saved) and every athlete: Int {
      shown.marks.in_offer.has(athlete)
          == marks.is_in_offer(db, league_id, saved, user.id, now, athlete)
        and shown.marks.named_as_drop.has(athlete)
          == marks.is_named_as_drop(db, league_id, saved, user.id, athlete)
    }
  }

  // Nobody who is free is marked, and nobody on another team is called a drop.
  claim if succeeds and result is some(shown) {
    db.seasons.row(league_id) is some(saved)
      and every athlete in shown.marks.in_offer { saved.ledger.owners.has(athlete) }
      and every athlete in shown.marks.named_as_drop { saved.ledger.owners.get(athlete) == user.id }
  }

  manager = access.manager(db, user, league_id)
  season = try manager.season
  if season.is_over() { return none }
  own_bids = db.own_bids(manager, season.week)
  var scratch = copy season.ledger
  unopposed = settlement.settle(edit scratch, own_bids)
  claims = own_bids.map(bid => Claim {
    target: Target { league_id, week: season.week, athlete: bid.athlete },
    offer: bids.stake_in(bid),
    athlete: profile(season, bid.athlete),
    drop: bid.drop.map(id => profile(season, id)),
    invalid: season.ledger.obstacle(bid),
    clash: unopposed.losses.first_where(
      loss => loss.bid == bid and loss.cause is not none
    )?.obstacle,
  })

  Desk {
    league_id,
    week: season.week,
    deadline: season.deadline,
    is_locked: season.is_locked(now),
    is_overdue: overdue.is_overdue(db, manager, season, now),
    left: season.ledger.left(manager.id),
    priority: season.ledger.rank(manager.id),
    roster: profiles.roster(season, manager.id),
    roster_limit: season.ledger.roster_limit,
    claims,
    marks: marks.shown_to(db, manager, season, now),
  }
}

export query free_agents(user: User, db: State, league_id: Text) -> List<Profile> {
  manager = access.manager(db, user, league_id)
  season = manager.season else return []
  season.free_agents().map(id => profile(season, id))
}
