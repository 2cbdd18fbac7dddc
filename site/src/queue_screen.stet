// The ranges that are waiting for the rights officer.
import widgets/relative_time
import ../../src/review
import ./layout { Office }

view QueueScreen() at "/review" in Office {
  live queue = await Server.review.queue()

  <title>"Review"</title>
  <header>
    <hgroup>
      <h1>"Waiting for approval"</h1>
      <p>"A proposed range frees nothing until a rights officer has approved it."</p>
    </hgroup>
  </header>
  if @queue.is_empty() { <p class="empty">"No ranges are waiting."</p> }
  <ul class="list queue">
    for waiting in @queue key waiting.maker.id {
      maker = waiting.maker
      <li>
        <div>
          <strong>{maker.details.name}</strong>
          <small>
            "{waiting.proposal.author}, "
            <relative_time.RelativeTime at={waiting.proposal.at} is_past={true}/>
          </small>
        </div>
        <span class="change">
          "{maker.approved.label()} → " <b>{maker.proposed?.label() else ""}</b>
        </span>
        <a
          class="button"
          href="/review/{maker.id}/{maker.revision}"
          aria-label="Open {maker.details.name}"
        >
          "Open"
        </a>
      </li>
    }
  </ul>
}
