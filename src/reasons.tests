// The reasons' wording is read back from the screen in results.tests.
import ./kit/timeline { Who }
import ./kit/wishes { Wishes, claims_for, closed_with, league_for_wishes, settled_bids }

test "each manager is told how each of their claims ended" (wishes: Wishes, seed: u8) {
  opening = league_for_wishes(seed)
  claims = claims_for(opening, wishes)
  league = closed_with(opening, claims, seed)
  for person in Who.all {
    own = claims.filter(placed => placed.who == person.id)
    expect settled_bids(league, person.id) == own.map(it => (it.athlete, Int(it.amount))).sorted()
    for told in league.report(person.id).claims {
      expect (told.verdict is :won) == league.desk(person.id).roster.has(told.athlete)
      expect told.verdict is not :not_valid and not told.reason.is_blank()
    }
  }
}
