// A maker's approved and proposed death years, and the form that proposes others.
import calls
import widgets/dialog
import ../../src/account { Me }
import ../../src/history { Change }
import ../../src/makers { Profile }
import ../../src/ranges
import ./layout { Field }

const later_death_rule = "The waiting range ends later than the approved one. To withdraw it, or to replace it with one that ends earlier, the rights officer has to send it back first."

fn has_later_death(maker: Profile) -> Bool {
  maker.proposed is some(waiting) and waiting.ends_after(maker.approved)
}

pub view DeathPanel(maker: Profile, history: List<Change>, me: Me) {
  live decision = calls.deciding_on(maker)
  var is_proposing = false

  <div class="card stack">
    <DeathYears maker={maker} history={history}/>
    if has_later_death(maker) { <p class="alert later-death">{later_death_rule}</p> }
    <div class="row">
      if me.may_catalog {
        <button class="primary" on.click={@is_proposing = true}>"Propose a range"</button>
        if maker.proposed is not none and not has_later_death(maker) {
          <button on.click={await Server.ranges.withdraw(@decision.seen)}>"Withdraw"</button>
        }
      }
      if me.may_decide and maker.proposed is not none {
        <a class="button" href="/review/{maker.id}/{maker.revision}">"Review this range"</a>
      }
    </div>
  </div>
  if @is_proposing {
    <ProposalDialog maker={maker} on.close={@is_proposing = false}/>
  }
}

pub view DeathYears(maker: Profile, history: List<Change>) {
  <div class="death stack">
    <dl class="figures">
      <div><dt>"Year of death"</dt><dd>{maker.approved.label()}</dd></div>
      if maker.proposed is some(proposed) {
        <div>
          <dt>"Proposed, and waiting for approval"</dt><dd class="warning">{proposed.label()}</dd>
        </div>
      }
    </dl>
    if maker.proposed is not none
        and history.first_where(it => it.event is :proposed(_)) is some(change) {
      <figure>
        <figcaption>"Source, from {change.author}"</figcaption>
        <blockquote>{change.note}</blockquote>
      </figure>
    }
    if maker.was_sent_back
        and history.first_where(it => it.event is :sent_back(_)) is some(change) {
      <figure>
        <figcaption class="danger">"{change.author} sent back the last proposal"</figcaption>
        <blockquote>{change.note}</blockquote>
      </figure>
    }
  </div>
}

view ProposalDialog(maker: Profile, on.close) {
  live decision = calls.deciding_on(maker)
  live current = maker.proposed else maker.approved

  <dialog.AlertDialog aria-label="New range" on.close={on.close()}>
    <h2>"When did {maker.details.name} die?"</h2>
    <form
      on.submit={
        await Server.ranges.propose(@decision.seen, form)
        on.close()
      }
    >
      if maker.proposed is some(waiting) {
        <p class="alert warning">
          "This replaces “{waiting.label()}”, which is waiting for approval."
          if has_later_death(maker) { " {later_death_rule}" }
        </p>
      }
      <div class="pair">
        <Field
          label="Earliest year"
          name="earliest"
          inputmode="numeric"
          value={year_text(@current.earliest)}
          autofocus
        />
        <Field
          label="Latest year"
          name="latest"
          inputmode="numeric"
          value={year_text(@current.latest)}
        />
      </div>
      <small class="muted">
        "If you know the year, enter it twice. Leave an end blank if it's unknown. For someone who is alive, enter only this year, as the earliest."
      </small>
      <div>
        <label>
          "Source"
          <textarea name="source" required placeholder="Where did you find this?"></textarea>
        </label>
      </div>
      <footer>
        <button type="button" on.click={on.close()}>"Cancel"</button>
        <button class="primary">"Send for approval"</button>
      </footer>
    </form>
  </dialog.AlertDialog>
}

fn year_text(year: Int?) -> Text { year.map(it => "{it}") else "" }
