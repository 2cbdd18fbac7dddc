// The uncertain makers, ranked by how many works they hold back.
import extra/data_table { Query, column }
import ../../src/research { Holdup }
import ./layout { Office }

view ResearchScreen(
  edit sort: Text = "",
  edit page: Int = 1,
  edit page_size: Int = 25,
) at "/research" in Office {
  live ranking =
    await Server.research.ranking(Query { sort: @sort, page: @page, page_size: @page_size })
  live query = Query { sort: @sort, page: @page, page_size: @page_size }
  live found = @ranking.page
  live columns = [
    column("maker.name", "Maker", sortable: false, cell_class: "wrap"),
    column("maker.death", "Died", sortable: false),
    column("held", "Works held back"),
    column("possibly_free", "Possibly free now"),
  ]
  live table = data_table.table(
    @found.rows,
    holdup => holdup.maker.id,
    @columns,
    @query,
    default_sort: "-held",
    server_total: @found.total,
    is_loading: @found.query != @query,
    on.query: (@sort, @page, @page_size) = (value.sort, value.page, value.page_size),
  )

  <title>"Research"</title>
  <header>
    <hgroup>
      <h1>"Who holds back the most works?"</h1>
      <p>
        "A work waits for whichever of its makers may have died last. Narrow these ranges, and their works may be free sooner."
      </p>
    </hgroup>
  </header>
  <data_table.Table
    table={@table}
    label="Uncertain makers"
    empty="No uncertain maker is holding back a work."
  >
    view cell(holdup, field) {
      <HoldupCell holdup={holdup} field={field} most_held={@ranking.most_held}/>
    }
  </data_table.Table>
  <data_table.Footer table={@table}/>
}

view HoldupCell(holdup: Holdup, field: Str, most_held: Int) {
  maker = holdup.maker

  match field {
    "maker.name" => <div class="titled">
      <a class="row-link" href="/makers/{maker.id}"><strong>{maker.name}</strong></a>
      <small>{maker.about}</small>
    </div>
    "maker.death" => <div class="titled">
      <span class="years">{maker.death.label()}</span>
      if maker.is_waiting { <small>"New range waiting"</small> }
    </div>
    "held" => <div class="held">
      <span class="meter" aria-hidden="true">
        <span
          data-status="uncertain"
          style.width="{share(holdup.possibly_free, most_held)}%"
        ></span>
        <span
          data-status="protected"
          style.width="{share(holdup.held - holdup.possibly_free, most_held)}%"
        ></span>
      </span>
      <b>{holdup.held.with_commas()}</b>
    </div>
    else => <span class="possibly-free status" class.warning={holdup.possibly_free > 0}>
      {holdup.possibly_free.with_commas()}
    </span>
  }
}

fn share(count: Int, most: Int) -> F64 { 100.0 * F64(count) / F64(max(most, 1)) }
