// The ranges and requests that are waiting for the rights officer.
import extra/data_table { Query }
import extra/data_table/pagination { Pagination }
import extra/data_table/selection
import widgets/relative_time
import ../../src/account
import ../../src/history { Change }
import ../../src/makers { Profile }
import ../../src/requests { Outlook, Pending }
import ../../src/review { Waiting }
import ./approve_ticked { ApproveTickedDialog }
import ./layout { Office }
import ./request_panel { leaving_names }
import ./timeline { StatusLabel }

view QueueScreen(edit ranges_page: Int = 1, edit requests_page: Int = 1) at "/review" in Office {
  live me = await Server.account.me()
  live ranges = await Server.review.queue(@ranges_page)
  live requests = await Server.review.request_queue(@requests_page)

  <title>"Review"</title>
  <header>
    <hgroup>
      <h1>"Waiting for approval"</h1>
      <p>"A range or a request frees nothing until a rights officer has approved it."</p>
    </hgroup>
  </header>
  <section>
    <h2>"Ranges of death years"</h2>
    if @ranges.total == 0 { <p class="empty">"No ranges are waiting."</p> }
    // The key clears the ticks when the page is turned.
    <RangeList
      key={@ranges_page}
      rows={@ranges.rows}
      may_decide={@me.may_decide}
      on.approved={@ranges_page = shown_page(@ranges.query, @ranges.total)}
    />
    <Pages
      label="Pages of ranges"
      query={@ranges.query}
      total={@ranges.total}
      on.change={@ranges_page = value}
    />
  </section>
  <section>
    <h2>"Requests to take makers off"</h2>
    if @requests.total == 0 { <p class="empty">"No requests are waiting."</p> }
    <ul class="list queue">
      for request in @requests.rows key request.opened.work_id { <RequestRow request={request}/> }
    </ul>
    <Pages
      label="Pages of requests"
      query={@requests.query}
      total={@requests.total}
      on.change={@requests_page = value}
    />
  </section>
}

// Decisions shorten a queue, and the server then sends its last page for one that has gone.
fn shown_page(query: Query, total: Int) -> Size {
  query.page.clamp(1, max(1, total.ceil_div(query.page_size)))
}

view Pages(label: Str, query: Query, total: Int, on.change: Int) {
  live page_count = total.ceil_div(query.page_size)

  if @page_count > 1 {
    <Pagination
      label={label}
      page={shown_page(query, total)}
      page_count={@page_count}
      on.change={on.change(value)}
    />
  }
}

// A tick that has gone. `why` is what she's told if she was confirming it.
data LostTick { name: Text, why: Text }

fn lost_tick(maker: Profile, rows: [Waiting]) -> LostTick {
  name = maker.details.name
  why: Text = if rows.any(it => it.maker.id == maker.id and it.maker != maker) {
    "{name} or their range has changed since you ticked it."
  } else {
    "The range for {name} is no longer waiting on this page."
  }

  LostTick { name, why }
}

view RangeList(rows: List<Waiting>, may_decide: Bool, on.approved) {
  var ticks = selection.empty<Profile>()
  var lost = Map<Text, LostTick>()  // by the maker's id
  var confirming: List<Profile>? = none

  // The page follows other people's changes, so a tick only counts for the range as it was ticked.
  live tickable = rows.filter(it => it.may_approve).map(it => it.maker)
  live ticked = @tickable.filter(maker => @ticks.picked.get(maker.id) == maker)

  // One that doesn't count is dropped, or it would count again if the change were undone.
  task drop_lost_ticks {
    restart on @tickable

    for maker in @ticks.picked.values() {
      if @tickable.has(maker) { continue }
      @ticks.set([(maker.id, maker)], false)
      @lost[maker.id] = lost_tick(maker, rows)
    }
  }

  fn tick(maker: Profile, is_ticked: Bool) {
    @lost.retain((id, _) => id != maker.id)
    @ticks.set([(maker.id, maker)], is_ticked)
  }

  fn tick_page(is_ticked: Bool) {
    (@ticks, @lost) = (selection.empty(), Map())
    @ticks.set(@tickable.map(maker => (maker.id, maker)), is_ticked)
  }

  if may_decide and not rows.is_empty() {
    <div class="row">
      <label>
        <input
          type="checkbox"
          data-never-store=""
          checked={not @ticked.is_empty() and @ticked == @tickable}
          disabled={@tickable.is_empty()}
          on.change={tick_page(checked)}
        />
        "Tick the whole page"
      </label>
      <button class="primary end" disabled={@ticked.is_empty()} on.click={@confirming = @ticked}>
        "Approve ticked"
      </button>
    </div>
  }
  if @confirming is none and not @lost.is_empty() {
    names = @lost.values().map(it => it.name).join(", ")
    <p class="alert warning lost-ticks" role="status">
      "No longer ticked, since the range has changed or left this page: {names}."
    </p>
  }
  <ul class="list queue">
    for waiting in rows key waiting.maker.id {
      <RangeRow
        waiting={waiting}
        may_decide={may_decide}
        is_ticked={@ticked.has(waiting.maker)}
        on.tick={tick(waiting.maker, value)}
      />
    }
  </ul>
  if @confirming is some(confirming) {
    <ApproveTickedDialog
      ticked={confirming}
      why_not={confirming.filter_map(maker => @lost.get(maker.id)?.why).first()}
      on.cancel={@confirming = none}
      on.approved={
        (@ticks, @lost, @confirming) = (selection.empty(), Map(), none)
        await on.approved()
      }
    />
  }
}

view RangeRow(waiting: Waiting, may_decide: Bool, is_ticked: Bool, on.tick: Bool) {
  live maker = waiting.maker

  <li class="range">
    if waiting.may_approve {
      <input
        type="checkbox"
        data-never-store=""
        aria-label="Tick {@maker.details.name}"
        checked={is_ticked}
        on.change={on.tick(checked)}
      />
    }
    <div>
      <strong>{@maker.details.name}</strong>
      if not @maker.details.about.is_blank() { <p class="about">{@maker.details.about}</p> }
      <blockquote>{waiting.proposal.note}</blockquote>
      <Byline change={waiting.proposal}/>
      if may_decide and not waiting.may_approve {
        <p class="own">"You proposed this range, so someone else has to approve it."</p>
      }
    </div>
    <span class="change">
      "{@maker.approved.label()} → " <b>{@maker.proposed?.label() else ""}</b>
    </span>
    <a
      class="button"
      href="/review/{@maker.id}/{@maker.revision}"
      aria-label="Open {@maker.details.name}"
    >
      "Open"
    </a>
  </li>
}

view RequestRow(request: Pending) {
  <li class="request">
    <div>
      <strong>"Take {leaving_names(request.opened)} off {request.title}"</strong>
      <Byline change={request.asked}/>
    </div>
    <OutlookCell label="Now" outlook={request.today}/>
    <OutlookCell label="If approved" outlook={request.if_approved}/>
    <a
      class="button"
      href="/review/works/{request.opened.work_id}/{request.version}"
      aria-label="Open {request.title}"
    >
      "Open"
    </a>
  </li>
}

view OutlookCell(label: Str, outlook: Outlook) {
  <span class="outlook">
    <small class="muted">{label}</small>
    <b>{outlook.release.label()}</b>
    <StatusLabel status={outlook.status}/>
  </span>
}

view Byline(change: Change) {
  <small>"{change.author}, " <relative_time.RelativeTime at={change.at} is_past={true}/></small>
}
