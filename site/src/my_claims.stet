// A manager's pending claims, in the order that they'll be tried.
import calls
import icons { Icon }
import extra/sortable { Sortable }
import ../../src/bids
import ../../src/game/ledger { Obstacle }
import ../../src/market { Claim, Desk }
import ../../src/profiles { Profile }
import ./lineup

pub view MyClaims(desk: Desk, on.choose: Profile) {
  live amounts = Set.of(desk.claims.map(it => Int(it.offer.amount)))

  if desk.claims.is_empty() {
    <p class="muted">
      "You have no claims this week."
      if not desk.is_locked { " Pick a free agent to bid on." }
    </p>
  }
  for amount in @amounts {
    <EqualClaims
      claims={desk.claims.filter(it => it.offer.amount == amount)}
      roster={desk.roster}
      on.choose={on.choose(value)}
    />
  }
}

// A higher bid always goes first, so only equal ones can be put in order.
view EqualClaims(claims: List<Claim>, roster: List<Profile>, on.choose: Profile) {
  live ordered = {
    var rows = copy claims
    for call in Server.bids.reorder.pending {
      move_ahead(edit rows, call.args.target.athlete, call.args.before)
    }

    rows
  }

  fn reorder(move: sortable.Move<Int>) {
    moved = claims.first_where(it => it.athlete.id == move.id) else return
    Server.bids.reorder(moved.target, move.before)
  }

  if claims is [only] {
    <ClaimRow placed={only} roster={roster} on.choose={on.choose(value)}/>
  } else {
    <div class="equal-claims">
      <small class="muted">"Equal bids are tried from the top. Drag to reorder."</small>
      <Sortable
        items={@ordered}
        id={it => it.athlete.id}
        name={it => it.athlete.name}
        label="Equal bids"
        on.move={reorder(value)}
      >
        view row(placed) {
          <ClaimRow placed={placed} roster={roster} on.choose={on.choose(value)}/>
        }
      </Sortable>
    </div>
  }
}

// Shows a move that's still being saved.
fn move_ahead(edit rows: List<Claim>, athlete: Int, before: Int?) {
  position = rows.find_where(it => it.athlete.id == athlete) else return
  moved = rows.remove(position)
  rows.insert(rows.find_where(it => it.athlete.id == before) else rows.size, moved)
}

view ClaimRow(placed: Claim, roster: List<Profile>, on.choose: Profile) {
  live decision = calls.deciding_on(placed.offer)

  <div class="claim">
    <span class="price" class.unpaid={placed.invalid is not none}>"${placed.offer.amount}"</span>
    <div>
      <strong>{placed.athlete.name}</strong>
      <small class="muted">
        "{placed.athlete.position.label} · "
        if placed.drop is some(drop) { "Drops {drop.name}" } else { "Takes an open spot" }
      </small>
      if placed.invalid is some(obstacle) {
        <small class="danger invalid"><Icon name={icons.ban}/>{invalid_note(obstacle)}</small>
      }
      if placed.clash is some(clash) { <small class="warning">{fallback_note(clash)}</small> }
      if lineup.claim_warning(roster, placed.athlete, placed.offer.drop) is some(warning) {
        <small class="lineup">{warning}</small>
      }
    </div>
    <button
      class="ghost icon small"
      data-tip="Change"
      aria-label="Change your claim for {placed.athlete.name}"
      on.click={on.choose(placed.athlete)}
    >
      <Icon name={icons.pencil}/>
    </button>
    <button
      class="ghost icon small"
      data-tip="Withdraw"
      aria-label="Withdraw your claim for {placed.athlete.name}"
      on.click={await Server.bids.withdraw(placed.target, @decision.seen)}
    >
      <Icon name={icons.x}/>
    </button>
  </div>
}

fn invalid_note(obstacle: Obstacle) -> Text {
  match obstacle {
    :over_allowance(left) => "Invalid: a trade left you only ${left}"
    :drop_gone => "Invalid: a trade took this drop"
    :roster_full => "Invalid: a trade filled your roster"
    :athlete_taken | :on_hold => "Invalid: this athlete isn't free"
  }
}

fn fallback_note(clash: Obstacle) -> Text {
  match clash {
    :over_allowance(left) => "Fallback: wins above could leave only ${left}"
    :drop_gone => "Fallback: a claim above has this drop"
    :roster_full => "Fallback: wins above could fill your roster"
    :athlete_taken | :on_hold => "This athlete isn't free"
  }
}
