// The week's deadline, and the commissioner's form for it.
import calls
import icons { Icon }
import locale
import time
import widgets/dialog
import widgets/relative_time { RelativeTime }
import ../../src/deadlines
import ../../src/market { Desk }
import ./layout { Field }

pub view DeadlineNotice(desk: Desk) {
  <p class="deadline">
    match desk.deadline {
      none => "Open until the commissioner closes the week"
      some(_) if desk.is_locked => "Claims are locked, and waiting for the commissioner"
      some(at) => {
        "Claims lock " <RelativeTime at={at}/> ", on {locale.date_time(at)}"
      }
    }
  </p>
}

pub view DeadlineButton(desk: Desk, ...button) {
  <button ...>
    <Icon name={icons.alarm_clock}/>
    if desk.deadline is none { "Set a deadline" } else { "Move the deadline" }
  </button>
}

pub view DeadlineDialog(week: Int, desk: Desk, on.close) {
  live decision = calls.deciding_on(desk.deadline)

  action choose(day: time.Date, hour: time.TimeOfDay) {
    skip if running

    at = locale.moment_at(day, hour) else fail calls.invalid("There's no such time where you are.")
    await Server.deadlines.set(desk.league_id, week, @decision.seen, at)
    await on.close()
  }

  <dialog.Dialog aria-label="Deadline" on.close={on.close()}>
    <form on.submit={choose(form)}>
      <h2>"Week {week}'s deadline"</h2>
      <p class="muted">
        "Claims lock at this time, and again every seven days. You still close each week yourself."
      </p>
      if desk.deadline is none {
        <p class="alert warning">
          "Once it's saved, the deadline can't be removed, and no week will close before its deadline."
        </p>
      } else {
        <p>
          "Until it passes, you can put it off, or bring it forward to a time at least 24 hours from now."
        </p>
      }
      <Field label="Day" name="day" type="date" required/>
      <Field label="Time" name="hour" type="time" required/>
      <footer>
        <button type="button" on.click={on.close()}>"Cancel"</button>
        <button class="primary">"Save deadline"</button>
      </footer>
    </form>
  </dialog.Dialog>
}
