// How works are shown in a table.
import extra/data_table { Column, FilterOption, column }
import ../../share/copyright { Status }
import ../../src/collection { WorkRow }
import ../../src/works { Kind }
import ./timeline { Bar, Scale, StatusLabel, Track }

pub fn work_columns() -> List<Column> {
  kinds = Kind.all.map(kind => FilterOption { value: kind.name, label: kind.title })
  statuses = Status.all.map(status => FilterOption { value: status.name, label: status.title })
  [
    column("title", "Work", cell_class: "wrap"),
    column("kind", "Kind", options: kinds, cell_class: "wide-only"),
    column("release", "Release year"),
    column("status", "Status", options: statuses),
  ]
}

pub view WorkCell(work: WorkRow, field: Str, this_year: Int) {
  live scale = Scale { first: this_year - 50, last: this_year + 50 }

  match field {
    "title" => <div class="titled">
      <a class="row-link" href="/works/{work.id}"><strong>{work.title}</strong></a>
      <small>"{work.makers} · {work.number}"</small>
    </div>
    "kind" => "{work.kind.title}"
    "release" => <div class="release">
      <span class="years">{work.release.label()}</span>
      <Track scale={@scale} this_year={this_year}>
        <Bar scale={@scale} years={work.release} status={work.status}/>
      </Track>
    </div>
    else => <StatusLabel status={work.status}/>
  }
}
