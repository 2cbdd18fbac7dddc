// A work's waiting request to take makers off it.
import calls
import ../../src/account { Me }
import ../../src/requests { OpenedRequest, Pending }

pub fn leaving_names(request: OpenedRequest) -> Text {
  leaving = request.makers.filter(maker => request.leaving.has(maker.id))
  leaving.map(maker => Text(maker.details.name)).join(", ")
}

pub view RequestPanel(request: Pending, me: Me) {
  live decision = calls.deciding_on(request.opened)

  <div class="card stack request">
    <p class="warning">
      "A request to take {leaving_names(request.opened)} off this work is waiting for approval."
    </p>
    <RequestReason request={request}/>
    <div class="row">
      if me.may_catalog {
        <button on.click={await Server.requests.withdraw(@decision.seen)}>"Withdraw"</button>
      }
      if me.may_decide {
        <a class="button" href="/review/works/{request.opened.work_id}/{request.version}">
          "Review this request"
        </a>
      }
    </div>
  </div>
}

pub view RequestReason(request: Pending) {
  <figure>
    <figcaption>"Reason, from {request.asked.author}"</figcaption>
    <blockquote>{request.asked.note}</blockquote>
  </figure>
}
