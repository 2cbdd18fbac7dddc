// One work, and how its release years follow from its makers' deaths.
import calls
import router
import widgets/dialog
import ../../share/copyright
import ../../share/years { Span }
import ../../src/account
import ../../src/term { Law }
import ../../src/works { Listing, WorkPage }
import ./history_list { HistoryList }
import ./layout { Office }
import ./picture { PictureEditor, StaffPicture }
import ./request_panel { RequestPanel }
import ./timeline { Bar, Scale, StatusLabel, Track }
import ./wording

view WorkScreen(id: Text) at "/works/{id}" in Office {
  live me = await Server.account.me()
  live law = await Server.term.current()
  live page = await Server.works.page(id)
  live details = @page.work.details

  <title>{@details.title}</title>
  <header>
    <hgroup>
      <h1>{@details.title}</h1>
      <p>{wording.facts([@details.kind.title, @details.dated, @details.number])}</p>
    </hgroup>
    if @me.may_catalog { <WorkButtons work={@page.work}/> }
  </header>
  if @page.request is some(request) { <RequestPanel request={request} me={@me}/> }
  <div class="columns">
    if @me.may_catalog {
      <PictureEditor work={@page.work}/>
    } else {
      <StaffPicture work={@page.work}/>
    }
    <Summary page={@page}/>
  </div>
  <section><h2>"How that's worked out"</h2><Reckoning page={@page} law={@law}/></section>
  <section><h2>"History"</h2><HistoryList changes={@page.history}/></section>
}

view Summary(page: WorkPage) {
  <div class="stack">
    <StatusLabel status={page.status}/>
    <dl class="figures">
      <div><dt>"Earliest release"</dt><dd>{wording.year(page.release.earliest)}</dd></div>
      <div><dt>"Latest release"</dt><dd>{wording.year(page.release.latest)}</dd></div>
    </dl>
    <p class="verdict">{wording.verdict(page.release, page.status)}</p>
    if not page.work.details.description.is_blank() {
      <p class="muted description">{page.work.details.description}</p>
    }
  </div>
}

// A line for each maker, from their death to the year in which their rights end.
view Reckoning(page: WorkPage, law: Law) {
  live scale = scale_for(page.makers.map(maker => maker.death), law)

  <p class="muted">
    "A maker's rights end on the New Year after the {law.term}-year term that begins at their death. The work is free once everyone's have ended. The upright line is {law.year}."
  </p>
  <ul class="list reckoning">
    for maker in page.makers {
      release = copyright.release_years([maker.death], law.term)
      <li>
        <div>
          <a href="/makers/{maker.id}">{maker.name}</a>
          if maker.is_waiting {
            <small class="warning">"A new range is waiting for approval"</small>
          }
        </div>
        <div><small>"Died"</small><span class="years">{maker.death.label()}</span></div>
        <Track scale={@scale} this_year={law.year}>
          <Bar scale={@scale} years={maker.death}/>
          <Bar scale={@scale} years={release} status={copyright.status(release, law.year)}/>
        </Track>
        <div><small>"Rights end"</small><span class="years">{release.label()}</span></div>
      </li>
    }
  </ul>
}

// A scale with room for this year, each death, and the end of each term.
fn scale_for(deaths: [Span], law: Law) -> Scale {
  known = deaths.filter_map(death => death.earliest) + deaths.filter_map(death => death.latest)
  Scale {
    first: min(known.min() else law.year, law.year) - 15,
    last: max((known.max() else law.year) + law.term, law.year) + 15,
  }
}

view WorkButtons(work: Listing) {
  live decision = calls.deciding_on(work)

  action remove() {
    skip if running

    if await dialog.confirm(
      "Remove {work.details.title}?",
      accept: "Remove work",
      is_destructive: true,
    ) {
      await Server.works.remove(@decision.seen)
      router.push("/works")
    }
  }

  <div class="row">
    <a class="button" href="/works/{work.id}/edit">"Edit"</a>
    <button class="ghost" on.click={remove()}>"Remove"</button>
  </div>
}
