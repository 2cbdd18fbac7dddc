// The table of all the makers.
import icons { Icon }
import router
import extra/data_table { Query, column }
import ../../src/account
import ../../src/makers { MakerRow }
import ./layout { Office }
import ./maker_forms { NewMakerDialog }

view MakersScreen(
  edit search: Text = "",
  edit filter: Text = "",
  edit sort: Text = "",
  edit page: Int = 1,
  edit page_size: Int = 25,
) at "/makers" in Office {
  live me = await Server.account.me()
  live found = await Server.makers.list(Query {
    search: @search,
    filter: @filter,
    sort: @sort,
    page: @page,
    page_size: @page_size,
  })

  live query = Query {
    search: @search,
    filter: @filter,
    sort: @sort,
    page: @page,
    page_size: @page_size,
  }

  live columns = [column("name", "Maker", cell_class: "wrap")]
  live table = data_table.table(
    @found.rows,
    maker => maker.id,
    @columns,
    @query,
    default_sort: "name",
    server_total: @found.total,
    is_loading: @found.query != @query,
    on.query: (@search, @filter, @sort, @page, @page_size) = value.parts(),
  )
  var is_adding = false

  <title>"Makers"</title>
  <header>
    <h1>"Makers"</h1>
    if @me.may_catalog {
      <button class="primary" on.click={@is_adding = true}>
        <Icon name={icons.plus}/>"Add a maker"
      </button>
    }
  </header>
  <data_table.DataTable
    table={@table}
    label="Makers"
    empty="No makers have been entered yet."
    cell={MakerCell}
  />
  if @is_adding {
    <NewMakerDialog on.add={router.push("/makers/{value}")} on.close={@is_adding = false}/>
  }
}

view MakerCell(maker: MakerRow, _field: Text) {
  <div class="titled">
    <a class="row-link" href="/makers/{maker.id}"><strong>{maker.name}</strong></a>
    <small>{maker.about}</small>
  </div>
}
