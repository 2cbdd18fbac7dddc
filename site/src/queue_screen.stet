// The ranges and requests that are waiting for the rights officer.
import extra/data_table { Query }
import extra/data_table/pagination { Pagination }
import widgets/relative_time
import ../../src/history { Change }
import ../../src/requests { Outlook, Pending }
import ../../src/review { Waiting }
import ./layout { Office }
import ./request_panel { leaving_names }
import ./timeline { StatusLabel }

view QueueScreen(edit ranges_page: Int = 1, edit requests_page: Int = 1) at "/review" in Office {
  live ranges = await Server.review.queue(@ranges_page)
  live requests = await Server.review.request_queue(@requests_page)

  <title>"Review"</title>
  <header>
    <hgroup>
      <h1>"Waiting for approval"</h1>
      <p>"A range or a request frees nothing until a rights officer has approved it."</p>
    </hgroup>
  </header>
  <section>
    <h2>"Ranges of death years"</h2>
    if @ranges.total == 0 { <p class="empty">"No ranges are waiting."</p> }
    <ul class="list queue">
      for waiting in @ranges.rows key waiting.maker.id { <RangeRow waiting={waiting}/> }
    </ul>
    <Pages
      label="Pages of ranges"
      query={@ranges.query}
      total={@ranges.total}
      on.change={@ranges_page = value}
    />
  </section>
  <section>
    <h2>"Requests to take makers off"</h2>
    if @requests.total == 0 { <p class="empty">"No requests are waiting."</p> }
    <ul class="list queue">
      for request in @requests.rows key request.opened.work_id { <RequestRow request={request}/> }
    </ul>
    <Pages
      label="Pages of requests"
      query={@requests.query}
      total={@requests.total}
      on.change={@requests_page = value}
    />
  </section>
}

// Decisions shorten a queue, and the server then sends its last page for one that has gone.
view Pages(label: Str, query: Query, total: Int, on.change: Int) {
  live page_count = total.ceil_div(query.page_size)

  if @page_count > 1 {
    <Pagination
      label={label}
      page={query.page.clamp(1, @page_count)}
      page_count={@page_count}
      on.change={on.change(value)}
    />
  }
}

view RangeRow(waiting: Waiting) {
  live maker = waiting.maker

  <li class="range">
    <div>
      <strong>{@maker.details.name}</strong>
      if not @maker.details.about.is_blank() { <p class="about">{@maker.details.about}</p> }
      <blockquote>{waiting.proposal.note}</blockquote>
      <Byline change={waiting.proposal}/>
    </div>
    <span class="change">
      "{@maker.approved.label()} → " <b>{@maker.proposed?.label() else ""}</b>
    </span>
    <a
      class="button"
      href="/review/{@maker.id}/{@maker.revision}"
      aria-label="Open {@maker.details.name}"
    >
      "Open"
    </a>
  </li>
}

view RequestRow(request: Pending) {
  <li class="request">
    <div>
      <strong>"Take {leaving_names(request.opened)} off {request.title}"</strong>
      <Byline change={request.asked}/>
    </div>
    <OutlookCell label="Now" outlook={request.today}/>
    <OutlookCell label="If approved" outlook={request.if_approved}/>
    <a
      class="button"
      href="/review/works/{request.opened.work_id}/{request.version}"
      aria-label="Open {request.title}"
    >
      "Open"
    </a>
  </li>
}

view OutlookCell(label: Str, outlook: Outlook) {
  <span class="outlook">
    <small class="muted">{label}</small>
    <b>{outlook.release.label()}</b>
    <StatusLabel status={outlook.status}/>
  </span>
}

view Byline(change: Change) {
  <small>"{change.author}, " <relative_time.RelativeTime at={change.at} is_past={true}/></small>
}
