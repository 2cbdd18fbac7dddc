// The buttons with which the rights officer approves something, or sends it back.
import router
import widgets/toasts
import ../../src/review { Reason }

pub data Objection { reason: Reason }

// `refusal` takes the place of Approve for someone who can't.
pub view Decision(may_approve: Bool, refusal: Str, on.approve, on.send_back: Objection) {
  var is_sending_back = false

  if @is_sending_back {
    <form on.submit={await on.send_back(form)}>
      <div>
        <label>
          "What should the cataloger look at again?"
          <textarea name="reason" required autofocus></textarea>
        </label>
      </div>
      <footer>
        <button type="button" on.click={@is_sending_back = false}>"Cancel"</button>
        <button class="primary">"Send it back"</button>
      </footer>
    </form>
  } else {
    <div class="row">
      if may_approve {
        <button class="primary" on.click={await on.approve()}>"Approve"</button>
      } else {
        <p class="muted">{refusal}</p>
      }
      <button on.click={@is_sending_back = true}>"Send back"</button>
    </div>
  }
}

pub fn finish(news: Str) {
  toasts.show(news, kind: :success)
  router.replace("/review")
}
