// The forms for a trade. They keep no typing on the device, where another manager might find it.
import calls
import widgets/dialog
import widgets/toasts
import ../../share/limits { max_traded_athletes }
import ../../share/isolation { isolated }
import ../../src/game/ledger { Dollars, Obstacle }
import ../../src/league { Terms }
import ../../src/market { Desk }
import ../../src/marks { Marks }
import ../../src/offers { Partner }
import ../../src/profiles { Profile }
import ../../src/seasons { Standing }
import ../../src/trades { ListedOffer }
import ./athlete { RosterEntry }
import ./lineup
import ./trade_terms { OfferTerms, for_receiver }

pub view OfferDialog(partner: Partner, other: Standing, desk: Desk, on.close) {
  var gives: List<Profile> = []
  var gets: List<Profile> = []
  var drops: List<Profile> = []
  var pays: Dollars? = none
  var receives: Dollars? = none
  live excess = drops_needed(desk, @gives.size, @gets.size)
  live terms = Terms {
    gives: ids(@gives),
    gets: ids(@gets),
    pays: @pays else 0,
    receives: @receives else 0,
    drops: if @excess > 0 { ids(without(@drops, @gives)) } else { [] },
  }

  // The dollars are read from the form, which stops at an amount that doesn't fit, and says why.
  fn send(paid: Dollars?, asked: Dollars?) {
    await Server.offers.make(partner, Terms { ..@terms, pays: paid else 0, receives: asked else 0 })
    toasts.show("Your offer to {isolated(other.team.name)} is sent.", kind: :success)
    await on.close()
  }

  <dialog.Dialog class="trade" aria-label="Offer to {other.team.name}" on.close={on.close()}>
    // allow(unchecked-edit): the fields start blank, and the offer replaces nothing.
    <form data-never-store="" on.submit={await send(form)}>
      <hgroup>
        <h2>"Offer {isolated(other.team.name)} a trade"</h2>
        <p>"Each side gives up to {max_traded_athletes} athletes, and one may add dollars."</p>
      </hgroup>
      <div class="columns">
        <fieldset>
          <legend>"You give"</legend>
          <Picker verb="Give" athletes={desk.roster} marks={desk.marks} chosen={edit @gives}/>
          <DollarsField name="paid" label="Dollars you give" left={desk.left} amount={edit @pays}/>
        </fieldset>
        <fieldset>
          <legend>"You get"</legend>
          <Picker verb="Get" athletes={other.roster} marks={desk.marks} chosen={edit @gets}/>
          <DollarsField
            name="asked"
            label="Dollars you get"
            left={other.left}
            amount={edit @receives}
          />
        </fieldset>
      </div>
      <DropPicker desk={desk} gives={@gives} needed={@excess} chosen={edit @drops}/>
      <Decision
        desk={desk}
        terms={@terms}
        arriving={@gets}
        verb="Send offer"
        on.cancel={on.close()}
      />
    </form>
  </dialog.Dialog>
}

pub view AcceptDialog(offer: ListedOffer, desk: Desk, on.close) {
  var drops: List<Profile> = []
  live excess = drops_needed(desk, offer.receiver.gives.size, offer.sender.gives.size)
  live terms = for_receiver(offer.shown.terms, if @excess > 0 { ids(@drops) } else { [] })

  <dialog.Dialog aria-label="Offer from {offer.sender.team}" on.close={on.close()}>
    <form
      data-never-store=""
      on.submit={
        await Server.offers.accept(offer.shown, @terms.drops)
        toasts.show("Your trade with {isolated(offer.sender.team)} is done.", kind: :success)
        await on.close()
      }
    >
      <hgroup>
        <h2>"Trade with {isolated(offer.sender.team)}?"</h2>
        <p>"It happens at once, and can't be undone."</p>
      </hgroup>
      <OfferTerms own={offer.receiver} other={offer.sender}/>
      <DropPicker desk={desk} gives={offer.receiver.gives} needed={@excess} chosen={edit @drops}/>
      <Decision
        desk={desk}
        terms={@terms}
        arriving={offer.sender.gives}
        verb="Accept the trade"
        on.cancel={on.close()}
      />
    </form>
  </dialog.Dialog>
}

fn drops_needed(desk: Desk, given: Int, gotten: Int) -> Int {
  desk.roster.size - given + gotten - desk.roster_limit
}

fn ids(athletes: [Profile]) -> List<Int> { athletes.map(athlete => athlete.id) }

fn without(athletes: [Profile], others: [Profile]) -> List<Profile> {
  athletes.filter(athlete => not ids(others).has(athlete.id))
}

// An athlete who was ticked stays listed if another trade takes them, so that the terms never
// change unseen.
view Picker(
  verb: Str,
  athletes: List<Profile>,
  marks: Marks,
  edit chosen: List<Profile>,
  hidden: List<Profile> = [],
) {
  live listed = without(athletes + without(@chosen, athletes), hidden)

  for athlete in @listed {
    is_ticked = ids(@chosen).has(athlete.id)
    <label class="pick">
      <input
        type="checkbox"
        aria-label="{verb} {athlete.name}"
        checked={is_ticked}
        on.change={
          if checked { @chosen.push(athlete) } else { @chosen.retain(it => it.id != athlete.id) }
        }
      />
      <RosterEntry athlete={athlete} marks={marks}/>
    </label>
  }
}

// Enter doesn't send the offer, since on a phone the warnings are out of sight from here.
view DollarsField(label: Str, left: Int, edit amount: Dollars?, ...input) {
  <div>
    <label>
      {label}
      <span class="input">
        <span>"$"</span>
        <input
          aria-label={label}
          inputmode="numeric"
          value={edit @amount}
          autocomplete="off"
          on.keydown.enter={event.prevent_default()}
          ...
        />
      </span>
      <small>"Out of ${left} left"</small>
    </label>
  </div>
}

view DropPicker(desk: Desk, gives: List<Profile>, needed: Int, edit chosen: List<Profile>) {
  if needed > 0 {
    <fieldset class="drops">
      <legend>"To make room, drop {needed.with_noun("athlete", "athletes")}"</legend>
      <Picker
        verb="Drop"
        athletes={desk.roster}
        marks={desk.marks}
        chosen={edit @chosen}
        hidden={gives}
      />
    </fieldset>
  }
}

// The warnings, and the button, which waits for those that are about these terms.
view Decision(desk: Desk, terms: Terms, arriving: List<Profile>, verb: Str, on.cancel) {
  live forecast = Server.trades.forecast(desk.league_id, terms)
  live shown = calls.keep_previous(@forecast)

  <div class="stack warnings" role="status">
    if lineup.warning(desk.roster, terms.gives + terms.drops, arriving) is some(warning) {
      <p class="alert warning lineup">{warning}</p>
    }
    if @shown.value is some(spoiled) and not spoiled.is_empty() {
      <div class="alert warning spoiled">
        <strong>"This would make {spoiled.size} of your claims invalid:"</strong>
        <ul>
          for placed in spoiled {
            <li>"${placed.amount} on {placed.athlete}, as {consequence(placed.obstacle)}"</li>
          }
        </ul>
      </div>
    }
  </div>
  <footer>
    <button type="button" on.click={on.cancel()}>"Cancel"</button>
    <button class="primary" disabled={@forecast is none}>{verb}</button>
  </footer>
}

fn consequence(obstacle: Obstacle) -> Text {
  match obstacle {
    :over_allowance(left) => "you'd have only ${left} left"
    :drop_gone => "its drop would be gone"
    :roster_full => "your roster would be full"
    :athlete_taken | :on_hold => "that athlete wouldn't be free"
  }
}
