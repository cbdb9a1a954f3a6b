// The open week: the free agents, beside the manager's own claims and roster.
import icons { Icon }
import locale
import ../../share/isolation { isolated }
import ../../src/bids { Target }
import ../../src/leagues { Overview }
import ../../src/market { Claim, Desk }
import ../../src/profiles { Profile }
import ../../src/results { Report }
import ../../src/trades { ListedOffer }
import ./athlete { Roster }
import ./claim_dialogs { ChangeClaimDialog, NewClaimDialog }
import ./close_week { CloseWeekButton, ClosingTime }
import ./deadline { DeadlineButton, DeadlineDialog, DeadlineNotice }
import ./free_agents { FreeAgents }
import ./my_claims { MyClaims }
import ./take_over { OverdueNotice, TakeOverDialog }

// A dialog keeps the week that it was opened in, in case that closes behind it.
type OpenDialog =
  | placing(Target, Profile)
  | changing(Claim)
  | deadline(week: Int)
  | taking_over(week: Int)

pub view ClaimsDesk(
  overview: Overview,
  desk: Desk,
  athletes: List<Profile>,
  latest: Report?,
  waiting: List<ListedOffer>,
) {
  var open_dialog: OpenDialog? = none

  fn choose(athlete: Profile) {
    @open_dialog = match desk.claims.first_where(it => it.athlete.id == athlete.id) {
      some(placed) => :changing(placed)
      none => :placing(
        Target { league_id: desk.league_id, week: desk.week, athlete: athlete.id },
        athlete,
      )
    }
  }

  <Scoreboard overview={overview} desk={desk} on.deadline={@open_dialog = :deadline(desk.week)}/>
  if desk.is_overdue {
    <OverdueNotice
      overview={overview}
      week={desk.week}
      on.take_over={@open_dialog = :taking_over(desk.week)}
    />
  }
  if not waiting.is_empty() {
    <OfferNotice league_id={desk.league_id} waiting={waiting}/>
  }
  if latest is some(report) { <LastWeek league_id={desk.league_id} report={report}/> }
  <div class="with-aside desk">
    <div class="card stack">
      <div class="row">
        <h2>"Your claims"</h2>
        <span class="badge end"><Icon name={icons.eye_off}/>"Only you can see these"</span>
      </div>
      <fieldset class="stack" aria-label="Your claims" disabled={desk.is_locked}>
        <MyClaims desk={desk} on.choose={choose(value)}/>
      </fieldset>
    </div>
    <FreeAgents athletes={athletes} desk={desk} on.choose={choose(value)}/>
    <div class="card stack">
      <h2>"Your roster"</h2>
      <Roster athletes={desk.roster} limit={desk.roster_limit} marks={desk.marks}/>
    </div>
  </div>
  match @open_dialog {
    some(:placing(target, athlete)) => {
      <NewClaimDialog target={target} athlete={athlete} desk={desk} on.close={@open_dialog = none}/>
    }
    some(:changing(opened)) => {
      current = desk.claims.first_where(it => it.target == opened.target) else opened
      <ChangeClaimDialog placed={current} desk={desk} on.close={@open_dialog = none}/>
    }
    some(:deadline(week)) => <DeadlineDialog
      week={week}
      desk={desk}
      on.close={@open_dialog = none}
    />
    some(:taking_over(week)) => {
      <TakeOverDialog league_id={desk.league_id} week={week} on.close={@open_dialog = none}/>
    }
    none => {}
  }
}

view Scoreboard(overview: Overview, desk: Desk, on.deadline) {
  <div class="scoreboard dark">
    <header class="row">
      <hgroup>
        <h1>"{isolated(overview.team_name)} · Week {desk.week} of {overview.settings.weeks}"</h1>
        <DeadlineNotice desk={desk}/>
        if overview.is_commissioner { <ClosingTime desk={desk}/> }
      </hgroup>
      if overview.is_commissioner {
        <div class="row">
          if not desk.is_locked { <DeadlineButton desk={desk} on.click={on.deadline()}/> }
          <CloseWeekButton desk={desk}/>
        </div>
      }
    </header>
    <dl class="stats">
      <div>
        <dt>"Allowance left"</dt>
        <dd>
          "${desk.left}"
          if desk.left <= overview.settings.allowance {
            <small>" of ${overview.settings.allowance}"</small>
          }
        </dd>
      </div>
      <div>
        <dt>"Roster"</dt><dd>"{desk.roster.size}" <small>" of {desk.roster_limit}"</small></dd>
      </div>
      <div>
        <dt>"Priority in a tie"</dt>
        <dd>"{desk.priority}" <small>" of {overview.teams.size}"</small></dd>
      </div>
    </dl>
  </div>
}

view OfferNotice(league_id: Str, waiting: List<ListedOffer>) {
  live senders = locale.list(waiting.map(offer => isolated(offer.sender.team)))

  <div class="offer-notice alert primary row" role="status">
    <Icon name={icons.arrow_left_right}/>
    <span>"You have {waiting.size.with_noun("offer", "offers")} to trade, from {@senders}."</span>
    <a class="end" href="/leagues/{league_id}/trades">"Go to Trades"</a>
  </div>
}

view LastWeek(league_id: Str, report: Report) {
  live wins = report.claims.count(it => it.verdict is :won)

  <p class="last-week row">
    <Icon name={icons.mail_open}/>
    <span>
      if report.claims.is_empty() {
        "Week {report.week} closed with {report.moves.size.with_noun("move", "moves")}."
      } else if report.claims.size == 1 {
        "Your claim in week {report.week} {if @wins == 1 { "won" } else { "failed" }}."
      } else {
        "You won {@wins} of your {report.claims.size} claims in week {report.week}."
      }
    </span>
    <a class="end" href="/leagues/{league_id}/results">"See the results"</a>
  </p>
}
