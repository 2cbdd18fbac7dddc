// Shows the officer what her decision would do, before she makes it.
import extra/data_table { column }
import ../../src/effects { Effect }
import ./timeline { StatusLabel }
import ./work_table { WorkTitle }

// A proposal of a later death keeps works out of the gallery, so sending one back can free some
// too.
pub view EffectsSummary(effects: List<Effect>) {
  live not_free = effects.filter(effect => effect.work.status is not :free)
  live if_approved = @not_free.count(effect => effect.status is :free)
  live if_sent_back = @not_free.count(effect => effect.status_if_sent_back is :free)

  <p class="alert effects" class.warning={@if_approved + @if_sent_back > 0}>
    if @if_approved > 0 {
      "Approving this makes {@if_approved.with_noun("work", "works")} free today."
    } else if @if_sent_back > 0 {
      "Sending this back makes {@if_sent_back.with_noun("work", "works")} free again."
    } else {
      "No work becomes free today, whatever is decided."
    }
  </p>
}

pub view EffectsTable(effects: List<Effect>) {
  live columns = [
    column("work.title", "Work", cell_class: "wrap"),
    column("before", "Release year now", has_data: false),
    column("after", "If approved", has_data: false),
    column("status", "Status if approved"),
  ]
  live table = data_table.table(effects, effect => effect.work.id, @columns)

  <data_table.Table
    table={@table}
    label="Their works"
    empty="This maker has no works yet."
    cell={EffectCell}
  />
  if effects.size > data_table.Query {}.page_size { <data_table.Footer table={@table}/> }
}

view EffectCell(effect: Effect, field: Text) {
  match field {
    "work.title" => <WorkTitle work={effect.work}/>
    "before" => <span class="years muted">{effect.work.release.label()}</span>
    "after" => <span class="years">{effect.release.label()}</span>
    else => <StatusLabel status={effect.status}/>
  }
}
