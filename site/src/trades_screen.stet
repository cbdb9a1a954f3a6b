// A manager's offers to trade.
import icons { Icon }
import ../../share/isolation { isolated }
import ../../src/market { Desk }
import ../../src/offers { Partner }
import ../../src/seasons { Standing }
import ../../src/trades { ListedOffer, Tray }
import ./deadline { DeadlineNotice }
import ./league_layout { LeagueLayout }
import ./trade_dialogs { AcceptDialog, OfferDialog }
import ./trade_terms { OfferTerms }

view TradesScreen(league_id: Text) at "/leagues/{league_id}/trades" in LeagueLayout {
  live desk = await Server.market.desk(league_id)
  live tray = await Server.trades.tray(league_id)
  live standings = await Server.seasons.standings(league_id)

  <title>"Trades"</title>
  if @desk is some(desk) {
    <Trading desk={desk} tray={@tray} standings={@standings}/>
  } else {
    <h1>"Trades"</h1>
    <p class="empty card">"Teams can only trade during the season."</p>
  }
}

// A dialog keeps the week or the offer that it was opened on, in case that changes behind it.
type OpenDialog = offering(Partner) | accepting(ListedOffer)

view Trading(desk: Desk, tray: Tray, standings: List<Standing>) {
  var open_dialog: OpenDialog? = none
  live others = standings
    .filter(it => not it.team.is_mine and not it.team.is_computer)
    .sorted_by(it => it.team.name.lower_ascii())

  fn offer_to(team_id: Str) {
    @open_dialog = :offering(Partner { league_id: desk.league_id, week: desk.week, team_id })
  }

  <header>
    <hgroup>
      <h1>"Trades"</h1>
      <DeadlineNotice desk={desk}/>
      if not desk.is_locked {
        <p>
          "You can complete {tray.trades_left.with_noun("more trade", "more trades")} this week."
        </p>
      }
    </hgroup>
    <span class="badge"><Icon name={icons.eye_off}/>"Only its two managers see an offer"</span>
  </header>
  <section class="waiting">
    <h2>"Waiting for you"</h2>
    if tray.waiting.is_empty() { <p class="muted">"No offer is waiting for you."</p> }
    <div class="team-cards">
      for offer in tray.waiting key (offer.shown.partner.team_id, offer.shown.number) {
        <WaitingCard offer={offer} on.review={@open_dialog = :accepting(offer)}/>
      }
    </div>
  </section>
  <section class="sent">
    <h2>"Your offers"</h2>
    if @others.is_empty() {
      <p class="empty">"The other teams are all computer teams, which don't trade."</p>
    }
    <div class="team-cards">
      for other in @others key other.team.id {
        <PartnerCard
          other={other}
          latest={tray.sent.first_where(it => it.shown.partner.team_id == other.team.id)}
          may_offer={not desk.is_locked and tray.trades_left > 0}
          on.offer={offer_to(other.team.id)}
        />
      }
    </div>
  </section>
  match @open_dialog {
    some(:offering(partner)) => if @others.first_where(it => it.team.id == partner.team_id)
        is some(other) {
      <OfferDialog partner={partner} other={other} desk={desk} on.close={@open_dialog = none}/>
    }
    some(:accepting(offer)) => <AcceptDialog
      offer={offer}
      desk={desk}
      on.close={@open_dialog = none}
    />
    none => {}
  }
}

view WaitingCard(offer: ListedOffer, on.review) {
  <div class="card stack team-card">
    <hgroup><h3>"From {isolated(offer.sender.team)}"</h3></hgroup>
    <OfferTerms own={offer.receiver} other={offer.sender}/>
    <div class="row">
      <button
        class="primary"
        aria-label="Review the offer from {offer.sender.team}"
        on.click={on.review()}
      >
        "Review and accept"
      </button>
      <button
        aria-label="Decline the offer from {offer.sender.team}"
        on.click={await Server.offers.decline(offer.shown)}
      >
        "Decline"
      </button>
    </div>
  </div>
}

view PartnerCard(other: Standing, latest: read ListedOffer?, may_offer: Bool, on.offer) {
  <div class="card stack team-card">
    <div class="row">
      <hgroup>
        <h3>{isolated(other.team.name)}</h3>
        <p>
          <span class="manager">{isolated(other.team.manager)}</span>" · "
          <span class="left">"${other.left} left"</span>
        </p>
      </hgroup>
      if latest is some(offer) {
        progress = progress_of(offer)
        <span class="badge offer-status" class.success={progress is :accepted}>
          {progress.label}
        </span>
      }
    </div>
    if latest is some(offer) { <OfferTerms own={offer.sender} other={offer.receiver}/> }
    if latest is some(offer) and progress_of(offer) is :waiting {
      <button
        key={offer.shown.number}
        aria-label="Withdraw your offer to {other.team.name}"
        on.click={await Server.offers.withdraw(offer.shown)}
      >
        "Withdraw"
      </button>
    } else {
      <button
        aria-label="Make an offer to {other.team.name}"
        disabled={not may_offer}
        on.click={on.offer()}
      >
        "Make an offer"
      </button>
    }
  </div>
}

// How a manager's latest offer to a team stands.
table Progress | label: Str {
  waiting      | "Waiting"
  lapsed       | "Lapsed"
  withdrawn    | "Withdrawn"
  declined     | "Declined"
  accepted     | "Accepted"
}

// The server has worked out whether it has lapsed, by its own clock.
fn progress_of(offer: ListedOffer) -> Progress {
  match offer.status {
    :open => if offer.has_lapsed { :lapsed } else { :waiting }
    :withdrawn => :withdrawn
    :declined => :declined
    :accepted => :accepted
  }
}
