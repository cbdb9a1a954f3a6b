// The forms that place a claim and change one. Neither keeps its typing on the device, where
// another manager might find it.
import editing { Draft }
import widgets/dialog
import widgets/toasts
import ../../src/bids { Stake, Target }
import ../../src/market { Claim, Desk }
import ../../src/profiles { Profile }
import ./athlete { marks_on }
import ./lineup

pub view NewClaimDialog(target: Target, athlete: Profile, desk: Desk, on.close) {
  var draft = Draft<Stake>.blank()

  <dialog.Dialog aria-label="Claim {athlete.name}" on.close={on.close()}>
    <form
      data-never-store=""
      edits={edit @draft}
      key={athlete.id}
      on.submit={
        await Server.bids.place(target, form)
        toasts.show("Your claim for {athlete.name} is sealed.", kind: :success)
        on.close()
      }
    >
      <StakeFields stake={edit @draft} athlete={athlete} desk={desk}/>
      <footer>
        <button type="button" on.click={on.close()}>"Cancel"</button>
        <button class="primary">"Place claim"</button>
      </footer>
    </form>
  </dialog.Dialog>
}

pub view ChangeClaimDialog(placed: Claim, desk: Desk, on.close) {
  var draft = Draft.of(placed.offer)

  <dialog.Dialog aria-label="Your claim for {placed.athlete.name}" on.close={on.close()}>
    <form
      data-never-store=""
      edits={edit @draft}
      key={placed.athlete.id}
      on.submit={
        await Server.bids.change(placed.target, form)
        on.close()
      }
    >
      <StakeFields
        stake={edit @draft}
        athlete={placed.athlete}
        desk={desk}
        saved_drop={placed.drop}
      />
      <footer>
        <button type="button" on.click={on.close()}>"Cancel"</button>
        <button class="primary">"Save claim"</button>
      </footer>
    </form>
  </dialog.Dialog>
}

view StakeFields(
  edit stake: Draft<Stake>,
  athlete: Profile,
  desk: Desk,
  saved_drop: Profile? = none,
) {
  live is_full = desk.roster.size >= desk.roster_limit

  <hgroup>
    <h2>{athlete.name}</h2>
    <p>"{athlete.position.label} · {athlete.club} · {athlete.projection} points projected"</p>
    if athlete.last_score is some(score) {
      <p>"Scored {score} last week, and {athlete.season_points} this season"</p>
    }
  </hgroup>
  <div>
    <label>
      "Your bid"
      <span class="input">
        <span>"$"</span>
        <input
          aria-label="Your bid"
          inputmode="numeric"
          value={edit @stake.amount}
          required
          autofocus
          autocomplete="off"
        />
      </span>
      <small>"You have ${desk.left} left, and only pay if you win."</small>
    </label>
  </div>
  <div>
    <label>
      "If you win, drop"
      <select class="drop-choice" value={edit @stake.drop}>
        <option value="">
          if @is_full {
            "Choose someone, as your roster is full"
          } else {
            "Nobody (use an open spot)"
          }
        </option>
        if saved_drop is some(gone) and not desk.roster.any(owned => owned.id == gone.id) {
          <DropOption athlete={gone} note="no longer yours" desk={desk}/>
        }
        for owned in desk.roster {
          <DropOption athlete={owned} note="{owned.projection} projected" desk={desk}/>
        }
      </select>
    </label>
  </div>
  if lineup.claim_warning(desk.roster, athlete, @stake.drop.value()) is some(warning) {
    <p class="alert warning lineup" role="status">{warning}</p>
  }
}

// An option can only hold text, so its marks aren't badges.
view DropOption(athlete: Profile, note: Str, desk: Desk) {
  <option value={athlete.id}>
    "{athlete.position.label} {athlete.name} ({note})"
    for words in marks_on(athlete, desk.marks) { " · {words}" }
  </option>
}
