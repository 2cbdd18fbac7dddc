// One proposed range, for the rights officer to decide on.
import calls
import extra/data_table { Query }
import ../../src/account
import ../../src/effects
import ../../src/makers { Profile }
import ../../src/review
import ./death_panel { DeathYears }
import ./decision { Decision, finish }
import ./effects_table { EffectsSummary, EffectsTable }
import ./history_list { HistoryList }
import ./layout { Office }

// The address names the revision that was opened. The page follows other people's changes, and
// without that, a new range could slip in under the Approve button.
view ReviewScreen(
  id: Text,
  revision: Int,
  edit sort: Text = "",
  edit works_page: Int = 1,
  edit page_size: Int = 25,
) at "/review/{id}/{revision}" in Office {
  live me = await Server.account.me()
  live page = await Server.makers.page(id)
  live effects = await Server.effects.of_proposal(id, Query {
    sort: @sort,
    page: @works_page,
    page_size: @page_size,
  })

  live maker = @page.maker

  <title>"Review {@maker.details.name}"</title>
  <header>
    <hgroup><h1>"A range for {@maker.details.name}"</h1><p>{@maker.details.about}</p></hgroup>
    <a class="button" href="/makers/{id}">"Maker's page"</a>
  </header>
  if @maker.proposed is none {
    <p class="alert" role="status">"This range is no longer waiting for approval."</p>
  } else if @maker.revision != revision {
    <div class="alert warning row" role="alert">
      <span>"A cataloger has changed this range since you opened it."</span>
      <a class="button end" href="/review/{id}/{@maker.revision}">"Open the new range"</a>
    </div>
  } else {
    <div class="card stack">
      <DeathYears maker={@maker} history={@page.history}/>
      <EffectsSummary effects={@effects}/>
      if @me.may_decide {
        <RangeDecision maker={@maker} may_approve={@page.may_approve}/>
      }
    </div>
    <section>
      <h2>"Their works"</h2>
      <EffectsTable
        effects={@effects.page}
        on.query={(@sort, @works_page, @page_size) = (value.sort, value.page, value.page_size)}
      />
    </section>
  }
  <section><h2>"History"</h2><HistoryList changes={@page.history}/></section>
}

view RangeDecision(maker: Profile, may_approve: Bool) {
  live decision = calls.deciding_on(maker)

  <Decision
    may_approve={may_approve}
    refusal="You proposed this range, so someone else has to approve it."
    on.approve={
      await Server.review.approve(@decision.seen)
      finish("The range was approved.")
    }
    on.send_back={
      await Server.review.send_back(@decision.seen, value.reason)
      finish("The range was sent back.")
    }
  />
}
