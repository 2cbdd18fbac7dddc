// How works are shown in a table.
import extra/data_table { Column, FilterOption, Query, ServerPage, column }
import ../../share/copyright { Status }
import ../../src/collection { WorkRow }
import ../../src/works { Kind }
import ./timeline { Bar, Scale, StatusLabel, Track }

pub fn work_columns() -> List<Column> {
  kinds = Kind.all.map(kind => FilterOption { value: kind.name, label: kind.title })
  statuses = Status.all.map(status => FilterOption { value: status.name, label: status.title })
  [
    column("title", "Work", cell_class: "wrap"),
    column("kind", "Kind", options: kinds, cell_class: "wide-only"),
    column("release", "Release year"),
    column("status", "Status", options: statuses),
  ]
}

// A plain table of one page of works, in the order that they're given.
pub view WorkTable(
  works: ServerPage<WorkRow>,
  this_year: Int,
  label: Str,
  empty: Str,
  on.query: Query,
) {
  live columns =
    work_columns().map(it => Column { ..it, sortable: false, has_data: it.field != "release" })
  live table = data_table.table(
    works.rows,
    work => work.id,
    @columns,
    works.query,
    server_total: works.total,
    on.query: on.query(value),
  )

  <data_table.Table table={@table} label={label} empty={empty}>
    view cell(work, field) {
      <WorkCell work={work} field={field} this_year={this_year}/>
    }
  </data_table.Table>
  if works.total > Query {}.page_size {
    <data_table.Footer table={@table} label="Pages of {label}"/>
  }
}

pub view WorkCell(work: WorkRow, field: Str, this_year: Int) {
  live scale = Scale { first: this_year - 50, last: this_year + 50 }

  match field {
    "title" => <WorkTitle work={work}/>
    "kind" => "{work.kind.title}"
    "release" => <div class="release">
      <span class="years">{work.release.label()}</span>
      <Track scale={@scale} this_year={this_year}>
        <Bar scale={@scale} years={work.release} status={work.status}/>
      </Track>
    </div>
    else => <StatusLabel status={work.status}/>
  }
}

pub view WorkTitle(work: WorkRow) {
  <div class="titled">
    <a class="row-link" href="/works/{work.id}"><strong>{work.title}</strong></a>
    <small>"{work.makers} · {work.number}"</small>
  </div>
}
