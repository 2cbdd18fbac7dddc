// Asks the rights officer to confirm the ranges that she has ticked, and approves them.
import calls { Seen }
import widgets/dialog
import widgets/toasts
import ../../src/effects
import ../../src/makers { Profile }
import ../../src/review

// `why_not` is there once one of the ticks has gone. The server can't always tell, since the range
// may only have left her page, or be as it was again.
pub view ApproveTickedDialog(ticked: List<Profile>, why_not: Text?, on.cancel, on.approved) {
  live freed = Server.effects.count_freed(ticked.map(maker => maker.id))
  live ranges = ticked.size.with_noun("range", "ranges")

  <dialog.AlertDialog aria-label="Approve {@ranges}?" on.close={on.cancel()}>
    <h2>"Approve {@ranges}?"</h2>
    <form
      on.submit={
        if why_not is some(why) { fail calls.invalid("Nothing was approved. {why}") }
        news = "{ticked.size.with_noun("range was", "ranges were")} approved."
        // allow(unchecked-edit): this is a copy from when they were ticked, which no refresh changes.
        await Server.review.approve_ticked(Seen.of(ticked))
        toasts.show(news, kind: :success)
        await on.approved()
      }
    >
      <p class="alert" class.warning={(@freed else 0) > 0} role="status">
        match @freed {
          none => "Counting the works…"
          some(0) => "No works would become free today."
          some(count) => "{count.with_noun("work", "works")} would become free today."
        }
      </p>
      <footer>
        <button type="button" on.click={on.cancel()}>"Cancel"</button>
        <button class="primary" disabled={@freed is none}>"Approve"</button>
      </footer>
    </form>
  </dialog.AlertDialog>
}
