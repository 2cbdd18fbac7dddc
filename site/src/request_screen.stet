// One request to take makers off a work, for the rights officer to decide on.
import calls
import ../../src/account
import ../../src/requests { Outlook, Pending }
import ../../src/review
import ../../src/works
import ./decision { Decision, finish }
import ./history_list { HistoryList }
import ./layout { Office }
import ./request_panel { RequestReason }
import ./timeline { StatusLabel }
import ./wording

// As for a range, the address names the version that was opened, so that another can't slip in
// under the Approve button.
view RequestScreen(id: Text, version: Text) at "/review/works/{id}/{version}" in Office {
  live me = await Server.account.me()
  live page = await Server.works.page(id)
  live details = @page.work.details

  <title>"Review {@details.title}"</title>
  <header>
    <hgroup><h1>"The makers of {@details.title}"</h1><p>{@details.number}</p></hgroup>
    <a class="button" href="/works/{id}">"Work's page"</a>
  </header>
  match @page.request {
    none => <p class="alert" role="status">"This request is no longer waiting for approval."</p>
    some(request) if request.version != version => <div class="alert warning row" role="alert">
      <span>
        "This request, the work's makers or their years have changed since you opened it."
      </span>
      <a class="button end" href="/review/works/{id}/{request.version}">"Open it again"</a>
    </div>
    some(request) => <div class="card stack request">
      <ul class="list">
        for maker in @page.makers {
          <li>
            <div>
              <a href="/makers/{maker.id}">{maker.name}</a>
              <small>{wording.facts([maker.about, "† {maker.death.label()}"])}</small>
              if maker.is_waiting {
                <small class="warning">"A new range is waiting for approval"</small>
              }
            </div>
            if request.opened.leaving.has(maker.id) {
              <span class="badge warning">"Comes off"</span>
            } else {
              <span class="badge">"Stays"</span>
            }
          </li>
        }
      </ul>
      <RequestReason request={request}/>
      <dl class="figures">
        <OutlookFigure label="Release year now" outlook={request.today}/>
        <OutlookFigure label="If approved" outlook={request.if_approved}/>
      </dl>
      if @me.may_decide { <RequestDecision request={request}/> }
    </div>
  }
  <section><h2>"History"</h2><HistoryList changes={@page.history}/></section>
}

view OutlookFigure(label: Str, outlook: Outlook) {
  <div>
    <dt>{label}</dt>
    <dd>{outlook.release.label()}</dd>
    <dd class="standing"><StatusLabel status={outlook.status}/></dd>
  </div>
}

view RequestDecision(request: Pending) {
  live decision = calls.deciding_on(request.opened)

  <Decision
    may_approve={request.may_approve}
    refusal="You made this request, so someone else has to approve it."
    on.approve={
      await Server.review.approve_request(@decision.seen)
      finish("The request was approved.")
    }
    on.send_back={
      await Server.review.send_back_request(@decision.seen, value.reason)
      finish("The request was sent back.")
    }
  />
}
