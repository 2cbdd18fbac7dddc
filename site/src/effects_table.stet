// Shows the officer what her decision would do, before she makes it.
import extra/data_table { Query, ServerPage, column }
import ../../src/effects { Effect, Effects }
import ./timeline { StatusLabel }
import ./work_table { WorkTitle }

// A proposal of a later death keeps works out of the gallery, so sending one back can free some
// too.
pub view EffectsSummary(effects: Effects) {
  live if_approved = effects.freed_if_approved
  live if_sent_back = effects.freed_if_sent_back

  <p class="alert effects" class.warning={@if_approved + @if_sent_back > 0}>
    if @if_approved > 0 {
      "Approving this makes {@if_approved.with_noun("work", "works")} free today."
    } else if @if_sent_back > 0 {
      "Sending this back makes {@if_sent_back.with_noun("work", "works")} free again."
    } else {
      "No work becomes free today, whatever is decided."
    }
  </p>
}

pub view EffectsTable(effects: ServerPage<Effect>, on.query: Query) {
  live columns = [
    column("work.title", "Work", cell_class: "wrap"),
    column("before", "Release year now", has_data: false),
    column("after", "If approved", has_data: false),
    column("status", "Status if approved"),
  ]
  live table = data_table.table(
    effects.rows,
    effect => effect.work.id,
    @columns,
    effects.query,
    server_total: effects.total,
    on.query: on.query(value),
  )

  <data_table.Table
    table={@table}
    label="Their works"
    empty="This maker has no works yet."
    cell={EffectCell}
  />
  if effects.total > Query {}.page_size { <data_table.Footer table={@table}/> }
}

view EffectCell(effect: Effect, field: Text) {
  match field {
    "work.title" => <WorkTitle work={effect.work}/>
    "before" => <span class="years muted">{effect.work.release.label()}</span>
    "after" => <span class="years">{effect.release.label()}</span>
    else => <StatusLabel status={effect.status}/>
  }
}
