// The table of all the works.
import icons { Icon }
import extra/data_table { Query }
import ../../src/account
import ../../src/collection
import ../../src/term
import ./layout { Office }
import ./work_table { WorkCell, work_columns }

view WorksScreen(
  edit search: Text = "",
  edit filter: Text = "",
  edit sort: Text = "",
  edit page: Int = 1,
  edit page_size: Int = 25,
) at "/works" in Office {
  live me = await Server.account.me()
  live law = await Server.term.current()
  live found = await Server.collection.list(Query {
    search: @search,
    filter: @filter,
    sort: @sort,
    page: @page,
    page_size: @page_size,
  })

  live query = Query {
    search: @search,
    filter: @filter,
    sort: @sort,
    page: @page,
    page_size: @page_size,
  }

  live table = data_table.table(
    @found.rows,
    work => work.id,
    work_columns(),
    @query,
    default_sort: "title",
    server_total: @found.total,
    is_loading: @found.query != @query,
    on.query: (@search, @filter, @sort, @page, @page_size) = value.parts(),
  )

  <title>"Works"</title>
  <header>
    <hgroup>
      <h1>"Works"</h1>
      <p>
        "Each bar runs from a work's earliest release year to its latest. The upright line is {@law.year}."
      </p>
    </hgroup>
    <a class="button ghost wide-only" href="/release-years.csv" rel="external">
      <Icon name={icons.download}/>"Download all"
    </a>
    if @me.may_catalog {
      <a class="button" href="/works/import"><Icon name={icons.upload}/>"Import"</a>
      <a class="button primary" href="/works/new"><Icon name={icons.plus}/>"Add a work"</a>
    }
  </header>
  <data_table.DataTable table={@table} label="Works" empty="No works have been entered yet.">
    view cell(work, field) {
      <WorkCell work={work} field={field} this_year={@law.year}/>
    }
  </data_table.DataTable>
}
