// What the preview of an import shows.
import extra/data_table { Query, column }
import ../../src/import_cells { Problem }
import ../../src/import_preview { ChangeRow, Summary, WorkNote }

pub view Problems(count: Int, first: List<Problem>) {
  live columns = [
    column("row", "Row", sortable: false, numeric: true),
    column("column", "Column", sortable: false),
    column("reason", "Reason", sortable: false, cell_class: "wrap"),
  ]
  live table =
    data_table.table(first, it => "{it.row} {it.column}", @columns, Query { page_size: 100 })

  <section class="errors">
    <h2>{count.with_noun("error", "errors")}</h2>
    <p class="alert danger" role="alert">
      "Nothing can be imported while there's an error. Correct the file, and choose it again."
      if count > first.size { " These are the first {first.size}." }
    </p>
    <data_table.Table table={@table} label="Errors"/>
  </section>
}

// `children` goes under the counts.
pub view Report(summary: Summary, children: view()) {
  <dl class="stats">
    <Count label="New works" count={summary.new_works}/>
    <Count label="Changed works" count={summary.changed_works}/>
    <Count label="Unchanged works" count={summary.unchanged_works}/>
    <Count label="New makers" count={summary.new_makers}/>
    <Count label="Proposals" count={summary.proposals}/>
  </dl>
  children()
  if not summary.changes.is_empty() {
    <div class="columns">
      <section class="entering">
        <h2>"Would enter the gallery"</h2>
        <Notes
          notes={summary.entering}
          label="Works that would enter"
          heading="Release year"
          empty="Nothing would enter it."
        />
      </section>
      <section class="leaving">
        <h2>"Would leave the gallery"</h2>
        <Notes
          notes={summary.leaving}
          label="Works that would leave"
          heading="New release year"
          empty="Nothing would leave it."
        />
      </section>
    </div>
    <section class="changes"><h2>"Changes"</h2><Changes changes={summary.changes}/></section>
  }
  if not summary.staying.is_empty() {
    <section class="staying">
      <h2>"Makers who stay"</h2>
      <p class="muted">
        "The file leaves these makers out. They stay on their works, and no request is made to take them off."
      </p>
      <Notes notes={summary.staying} label="Makers who stay" heading="Makers"/>
    </section>
  }
}

view Count(label: Str, count: Int) {
  <div><dt>{label}</dt><dd>{count.with_commas()}</dd></div>
}

view Changes(changes: List<ChangeRow>) {
  live columns = [
    column("subject", "Work or maker", cell_class: "wrap"),
    column("what", "Change"),
    column("was", "Old", sortable: false, cell_class: "wrap"),
    column("now", "New", sortable: false, cell_class: "wrap"),
  ]
  live table = data_table.table(changes, it => "{it.place}", @columns)

  <data_table.Table table={@table} label="Changes">
    view cell(change, field) {
      match field {
        "subject" => <Subject name={change.subject} detail={change.detail}/>
        else => <span class="description">{@table.cell_text(change, field)}</span>
      }
    }
  </data_table.Table>
  if changes.size > Query {}.page_size {
    <data_table.Footer table={@table} label="Pages of changes"/>
  }
}

view Notes(notes: List<WorkNote>, label: Str, heading: Str, empty: Str = "") {
  live columns = [
    column("title", "Work", cell_class: "wrap"),
    column("note", heading, cell_class: "wrap"),
  ]
  live table = data_table.table(notes, it => "{it.place}", @columns)

  if notes.is_empty() {
    <p class="muted">{empty}</p>
    return
  }
  <data_table.Table table={@table} label={label}>
    view cell(work, field) {
      if field == "title" {
        <Subject name={work.title} detail={work.number}/>
      } else {
        "{work.note}"
      }
    }
  </data_table.Table>
  if notes.size > Query {}.page_size {
    <data_table.Footer table={@table} label="Pages of {label.lower_ascii()}"/>
  }
}

view Subject(name: Str, detail: Str) {
  <div class="titled"><strong>{name}</strong><small>{detail}</small></div>
}
