// The notice that a week is overdue, and the dialog that replaces its commissioner.
import icons { Icon }
import widgets/dialog
import widgets/toasts
import ../../src/commissioner
import ../../src/leagues { Overview }

pub view OverdueNotice(overview: Overview, week: Int, on.take_over) {
  <div class="overdue alert warning row" role="status">
    <Icon name={icons.hourglass}/>
    <span>
      <strong>"Week {week} is overdue. "</strong>
      if overview.is_commissioner {
        "Until you close it, any other manager can take over as commissioner."
      } else {
        "The commissioner hasn't closed it, so you can take over the job."
      }
    </span>
    if not overview.is_commissioner {
      <button class="end" on.click={on.take_over()}>"Take over"</button>
    }
  </div>
}

// `dialog.confirm` would go with the notice, and someone who is too late wouldn't learn why.
pub view TakeOverDialog(league_id: Str, week: Int, on.close) {
  <dialog.Dialog aria-label="Take over" on.close={on.close()}>
    <form
      on.submit={
        await Server.commissioner.take_over(league_id, week)
        toasts.show("You're now the commissioner.", kind: :success)
        await on.close()
      }
    >
      <h2>"Take over as commissioner?"</h2>
      <p class="muted">
        "You'll run the league, and close its weeks. The old commissioner keeps their team and their claims. This doesn't close week {week} or move a deadline."
      </p>
      <footer>
        <button type="button" on.click={on.close()}>"Cancel"</button>
        <button class="primary">"Take the job"</button>
      </footer>
    </form>
  </dialog.Dialog>
}
