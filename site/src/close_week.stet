// The commissioner's button that settles the week.
import icons { Icon }
import locale
import router
import widgets/dialog
import ../../src/market { Desk }
import ../../src/weeks

// This isn't the button's own action, since the button goes when the last week closes.
action close_week(desk: Desk) {
  skip if running

  warning = if desk.deadline is none {
    "You can't see who has bid, so make sure that everyone has had their chance. "
  } else {
    ""
  }

  detail = "{warning}Every claim will be settled, and that can't be undone."
  if await dialog.confirm("Close week {desk.week}?", detail: detail, accept: "Settle the claims") {
    await Server.weeks.close(desk.league_id, desk.week, desk.deadline)
    router.push("/leagues/{desk.league_id}/results")
  }
}

pub view CloseWeekButton(desk: Desk) {
  <button
    class="primary"
    disabled={desk.deadline is not none and not desk.is_locked}
    on.click={close_week(desk)}
  >
    <Icon name={icons.gavel}/>"Close week {desk.week}"
  </button>
}

// Says why the button is disabled.
pub view ClosingTime(desk: Desk) {
  if desk.deadline is some(at) and not desk.is_locked {
    <p class="closing-time">"You can close the week from {locale.date_time(at)}"</p>
  }
}
