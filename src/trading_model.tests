// Any series of offers, claims and closings, against a plain model of the rules for trades. It
// shares no code with the ledger, and takes each week's winning claims from the results.
import ./game/ledger { Dollars }
import ./kit/common { refusal_of }
import ./kit/timeline { Timeline }
import ./league { Terms }
import ./offers { ShownOffer }

const people: List<Text> = ["Ann", "Bo", "Cy"]
const roster_limit = 7

data ModelTeam { money: Int = 100, roster: List<Int>, trades: Int = 0 }
data ModelOffer { from: Int, to: Int, terms: Terms, is_open: Bool = true }

// `offers` has every one that was ever made, and `dropped` is for this week.
data Model { teams: List<ModelTeam>, offers: List<ModelOffer> = [], dropped: List<Int> = [] }

// Returns the team once it has done its part, or none if it can't.
fn after_giving(team: ModelTeam, gives: [Int], pays: Int) -> ModelTeam? {
  if gives.size > 3 or pays > team.money or team.trades == 5 { return none }
  var roster = copy team.roster
  for athlete in gives { roster.remove(try roster.find(athlete)) }
  ModelTeam { money: team.money - pays, roster, trades: team.trades + 1 }
}

fn after_getting(take team: ModelTeam, gets: [Int], receives: Int, drops: [Int]) -> ModelTeam? {
  for athlete in drops {
    if team.roster.size + gets.size <= roster_limit { return none }
    team.roster.remove(try team.roster.find(athlete))
  }

  if team.roster.size + gets.size > roster_limit { return none }
  ModelTeam { ..team, money: team.money + receives, roster: team.roster + gets }
}

// Returns the sender after the whole trade, and the receiver after giving.
fn Model.checked(self, offer: ModelOffer) -> (ModelTeam, ModelTeam)? {
  Terms { gives, gets, pays, receives, drops } = offer.terms
  if offer.from == offer.to or (gives + gets).is_empty() or min(pays, receives) > 0 { return none }
  sender = try after_giving(@teams[offer.from], gives, pays)
  (
    try after_getting(sender, gets, receives, drops),
    try after_giving(@teams[offer.to], gets, receives),
  )
}

fn Model.make(edit self, offer: ModelOffer) -> Bool {
  if @offers.any(it => it.is_open and (it.from, it.to) == (offer.from, offer.to)) { return false }
  if @checked(offer) is none { return false }
  @offers.push(offer)
  true
}

fn Model.accept(edit self, index: Int, drops: [Int]) -> Bool {
  offer = copy @offers[index]
  if not offer.is_open { return false }
  (sender, halfway) = @checked(offer) else return false
  @teams[offer.to] =
    after_getting(halfway, offer.terms.gives, offer.terms.pays, drops) else return false
  @teams[offer.from] = sender
  @offers[index].is_open = false
  @dropped += offer.terms.drops + drops
  true
}

// Whether `viewer` has an open offer that would take the athlete from the team that has them.
fn Model.is_in_offer(self, viewer: Int, athlete: Int) -> Bool {
  owner = @teams.find_where(team => team.roster.has(athlete)) else return false
  @offers.any(offer => {
    ModelOffer { from, to, terms, is_open } = offer
    is_taken = (owner == from and (terms.gives.has(athlete) or terms.drops.has(athlete)))
      or (owner == to and terms.gets.has(athlete))
    is_open and is_taken and (viewer == from or viewer == to)
  })
}

// ## The steps
// They pick from the rosters as they are, so that most are valid when they're made. `slip` has a
// manager name a drop too many or too few.

data Wish { from: u8, to: Bool, gives: u8, gets: u8, dollars: u8, slip: u8 }

type Step =
  | offer(Wish)
  | trade(Wish)
  | accept(age: u8, slip: u8)
  | decline(age: u8)
  | bid(who: u8, athlete: u8, price: u8, drop: u8?)
  | close

type Steps = List<Step> where it.size <= 40

const dollars: List<(Dollars, Dollars)> = [
  (0, 0), (30, 0), (0, 60), (70, 0), (0, 100), (0, 0), (1, 1),
]

fn first_of(roster: [Int], count: Int) -> List<Int> { roster[..count.clamp(0, roster.size)] }

fn drops_for(team: ModelTeam, given: Int, gotten: Int, slip: u8) -> List<Int> {
  needed = max(0, team.roster.size - given + gotten - roster_limit)
  first_of(team.roster.reversed(), needed + [0, 0, 0, 0, 0, 0, 1, -1][slip % 8])
}

// The real league and the model, with each offer as its receiver was shown it.
data Pair { league: Timeline, model: Model, shown: List<ShownOffer> = [] }

fn Pair.offer(edit self, wish: Wish) {
  from = Int(wish.from % 3)
  to = (from + (if wish.to { 1 } else { 2 })) % 3
  gives = first_of(@model.teams[from].roster, [1, 0, 2, 3, 1, 4][wish.gives % 6])
  gets = first_of(@model.teams[to].roster, [1, 2, 0, 3, 1][wish.gets % 5])
  (pays, receives) = dollars[wish.dollars % dollars.size]
  drops = drops_for(@model.teams[from], gives.size, gets.size, wish.slip)
  terms = Terms { gives, gets, pays, receives, drops }
  refusal = refusal_of(() => @shown.push(@league.offer(people[from], people[to], terms)))
  expect (refusal is none) == @model.make(ModelOffer { from, to, terms })
}

fn Pair.accept(edit self, index: Int, slip: u8) {
  ModelOffer { from, to, terms, .. } = copy @model.offers[index]
  drops = drops_for(@model.teams[to], terms.gets.size, terms.gives.size, slip)
  flipped = Terms {
    gives: terms.gets,
    gets: terms.gives,
    pays: terms.receives,
    receives: terms.pays,
    drops,
  }

  (earlier, shown) = (copy @league, copy @shown[index])
  refusal = refusal_of(() => {
    @league.change(
      people[to],
      (user, db, tx) => offers.accept(user, edit db, edit tx, shown, drops),
    )
  })

  expect (refusal is none) == @model.accept(index, drops)
  if refusal is not none { return }

  // No claim has changed, and each manager was warned of just those that became invalid.
  for (who, own_terms) in [(people[from], terms), (people[to], flipped)] {
    (before, after) = (earlier.desk(who).claims, @league.desk(who).claims)
    expect after.map(it => (it.target, it.offer)) == before.map(it => (it.target, it.offer))
    already = earlier.invalid_claims(who).map(it => it.0)
    expect earlier.forecast(who, own_terms)
      == @league.invalid_claims(who).filter(it => not already.has(it.0))
  }
}

fn Pair.bid(edit self, who: Int, athlete: Int, amount: Dollars, drop: Int?) {
  (team, pool) = (copy @model.teams[who], copy @league.season().athletes)
  is_valid = not @model.dropped.has(athlete)
    and not @league.desk(people[who]).claims.any(it => it.athlete.id == athlete)
    and amount <= team.money
    and (drop is not none or team.roster.size < roster_limit)
  name = drop.map(id => pool[id].name)
  refusal = refusal_of(() => @league.bid_on(people[who], pool[athlete].name, amount, name))
  expect (refusal is none) == is_valid
}

fn Pair.close(edit self) {
  pending = people.map(who => @league.desk(who).claims)
  @league.close("Ann")
  for who, claims in pending {
    report = @league.report(people[who])
    expect report.claims.map(it => it.athlete.id) == claims.map(it => it.athlete.id)
    for i, placed in claims {
      expect (report.claims[i].verdict is :not_valid) == (placed.invalid is not none)
      if report.claims[i].verdict is not :won { continue }
      @model.teams[who].money -= placed.offer.amount
      @model.teams[who].roster.retain(athlete => athlete != placed.offer.drop)
      @model.teams[who].roster.push(placed.athlete.id)
    }

    @model.teams[who].trades = 0
  }

  for edit offer in @model.offers { offer.is_open = false }
  @model.dropped.clear()
}

fn Pair.run(edit self, step: Step) {
  count = @shown.size
  match step {
    :offer(wish) => @offer(wish)
    :trade(wish) => {
      @offer(wish)
      if @shown.size > count { @accept(count, 0) }
    }
    :accept(age, slip) => if count > 0 { @accept(count - 1 - age % min(count, 4), slip) }
    :decline(age) => if count > 0 {
      index = count - 1 - age % min(count, 4)
      (who, shown) = (copy people[@model.offers[index].to], copy @shown[index])
      refusal = refusal_of(() => @league.decline(who, shown))
      expect (refusal is none) == @model.offers[index].is_open
      @model.offers[index].is_open = false
    }
    :bid(who, athlete, price, drop) => {
      unowned =
        List.filled_by(21, id => id).filter(id => not @model.teams.any(it => it.roster.has(id)))
      dropped = if drop is some(place) { @model.teams[who % 3].roster.get(place % 3) } else { none }
      if not unowned.is_empty() {
        @bid(who % 3, unowned[athlete % unowned.size], [40, 80, 0, 130][price % 4], dropped)
      }
    }
    :close => if @league.season().week < 14 { @close() }
  }
}

test "trading follows the model, and makes and loses no dollars" (steps: Steps) {
  set_time_limit(120s)
  teams = List.filled_by(3, team => ModelTeam { roster: List.filled_by(6, i => 6 * team + i) })
  var pair = Pair { league: Timeline.in_week_one(), model: Model { teams } }
  for step in steps {
    pair.run(step)
    desks = people.map(who => pair.league.desk(who))
    for who, team in pair.model.teams {
      expect desks[who].left == team.money and team.money >= 0
      expect desks[who].roster.map(it => it.id).sorted() == team.roster.sorted()
      expect pair.league.tray(people[who]).waiting.size
        == pair.model.offers.count(it => it.is_open and it.to == who)
      for athlete in 0..21 {
        expect desks[who].marks.in_offer.has(athlete) == pair.model.is_in_offer(who, athlete)
        expect desks[who].marks.named_as_drop.has(athlete)
          == (team.roster.has(athlete) and desks[who].claims.any(it => it.offer.drop == athlete))
      }
    }

    won = pair.league.log("Ann").sum(move => move.amount)
    expect desks.sum(desk => desk.left) + won == 300
  }
}
