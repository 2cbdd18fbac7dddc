// The table of all the makers.
import icons { Icon }
import router
import extra/data_table { Column, FilterOption, Query, column }
import ../../src/account
import ../../src/roster { MakerRow, Standing }
import ./layout { Office }
import ./maker_forms { NewMakerDialog }

view MakersScreen(
  edit search: Text = "",
  edit filter: Text = "",
  edit sort: Text = "",
  edit page: Int = 1,
  edit page_size: Int = 25,
) at "/makers" in Office {
  live me = await Server.account.me()
  live found = await Server.roster.list(Query {
    search: @search,
    filter: @filter,
    sort: @sort,
    page: @page,
    page_size: @page_size,
  })

  live query = Query {
    search: @search,
    filter: @filter,
    sort: @sort,
    page: @page,
    page_size: @page_size,
  }

  live table = data_table.table(
    @found.rows,
    maker => maker.id,
    columns(),
    @query,
    default_sort: "name",
    server_total: @found.total,
    is_loading: @found.query != @query,
    on.query: (@search, @filter, @sort, @page, @page_size) = value.parts(),
  )
  var is_adding = false

  <title>"Makers"</title>
  <header>
    <h1>"Makers"</h1>
    if @me.may_catalog {
      <button class="primary" on.click={@is_adding = true}>
        <Icon name={icons.plus}/>"Add a maker"
      </button>
    }
  </header>
  <data_table.DataTable
    table={@table}
    label="Makers"
    empty="No makers have been entered yet."
    cell={MakerCell}
  />
  if @is_adding {
    <NewMakerDialog on.add={router.push("/makers/{value}")} on.close={@is_adding = false}/>
  }
}

fn columns() -> List<Column> {
  standings = Standing.all.map(it => FilterOption { value: it.name, label: it.title })
  [
    column("name", "Maker", cell_class: "wrap"),
    column("death", "Died"),
    column("standing", "Range", options: standings),
    column("works", "Works"),
  ]
}

view MakerCell(maker: MakerRow, field: Text) {
  match field {
    "name" => <div class="titled">
      <a class="row-link" href="/makers/{maker.id}"><strong>{maker.name}</strong></a>
      <small>{maker.about}</small>
    </div>
    "death" => <span class="years">{maker.death.label()}</span>
    "works" => <span class="works">{maker.works.with_commas()}</span>
    else => <span class="status {tone(maker.standing)}">{maker.standing.title}</span>
  }
}

table tone(standing: Standing) -> Literal {
  :waiting   => "warning"
  :sent_back => "danger"
  :undated   => "muted"
  :approved  => "success"
}
