// The term of copyright, and the form on which the rights officer changes it.
import editing { Draft }
import widgets/toasts
import ../../share/copyright { Term }
import ../../src/account
import ../../src/term
import ./history_list { HistoryList }
import ./layout { Field, Office }

view TermScreen() at "/term" in Office {
  live me = await Server.account.me()
  live law = await Server.term.current()
  live changes = await Server.term.changes()

  <title>"Term"</title>
  <h1>"Term of copyright"</h1>
  <dl class="figures">
    <div>
      <dt>"After the last maker dies, it lasts"</dt><dd>{@law.term.with_noun("year", "years")}</dd>
    </div>
    <div>
      <dt>"So a work is free if they all died by"</dt>
      <dd>"31 December {@law.year - @law.term - 1}"</dd>
    </div>
  </dl>
  if @me.may_decide { <TermForm saved={@law.term}/> }
  <section><h2>"History"</h2><HistoryList changes={@changes}/></section>
}

view TermForm(saved: Term) {
  var draft = Draft.of(saved)

  <form
    class="card short-form"
    edits={edit @draft}
    key={1}
    on.submit={
      await Server.term.set(form)
      form.reset()
      toasts.show("The term was changed.", kind: :success)
    }
  >
    <Field label="Years" inputmode="numeric" value={edit @draft} required/>
    if @draft.value() is some(typed) and typed != saved { <Preview years={typed}/> }
    <Field label="Reason" name="reason" placeholder="Such as the law that changed" required/>
    <footer><button class="primary">"Set the term"</button></footer>
  </form>
}

view Preview(years: Term) {
  live gained = Server.term.preview(years)

  if @gained is some(count) {
    works = count.abs().with_noun("work", "works")
    <p class="alert" class.warning={count != 0} role="status">
      if count > 0 {
        "{works} would become free today."
      } else if count < 0 {
        "{works} would no longer be free."
      } else {
        "The same works would be free today."
      }
    </p>
  }
}
