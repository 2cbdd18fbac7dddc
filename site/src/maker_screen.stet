// All that's known of one maker.
import calls
import router
import extra/data_table { Query }
import widgets/dialog
import ../../src/account
import ../../src/collection
import ../../src/makers { Profile }
import ../../src/term
import ./death_panel { DeathPanel }
import ./history_list { HistoryList }
import ./layout { Office }
import ./maker_forms { EditMakerDialog }
import ./work_table { WorkTable }

view MakerScreen(
  id: Text,
  edit works_page: Int = 1,
  edit page_size: Int = 25,
) at "/makers/{id}" in Office {
  live me = await Server.account.me()
  live page = await Server.makers.page(id)
  live law = await Server.term.current()
  live works =
    await Server.collection.by_maker(id, Query { page: @works_page, page_size: @page_size })
  live maker = @page.maker

  <title>{@maker.details.name}</title>
  <header>
    <hgroup><h1>{@maker.details.name}</h1><p>{@maker.details.about}</p></hgroup>
    if @me.may_catalog {
      <MakerButtons maker={@maker} has_works={@works.total > 0}/>
    }
  </header>
  <DeathPanel maker={@maker} history={@page.history} me={@me}/>
  <section>
    <h2>"Works"</h2>
    <WorkTable
      works={@works}
      this_year={@law.year}
      label="Their works"
      empty="None of their works has been entered yet."
      on.query={(@works_page, @page_size) = (value.page, value.page_size)}
    />
  </section>
  <section><h2>"History"</h2><HistoryList changes={@page.history}/></section>
}

view MakerButtons(maker: Profile, has_works: Bool) {
  live decision = calls.deciding_on(maker)
  var is_editing = false

  action remove() {
    skip if running

    if await dialog.confirm(
      "Remove {maker.details.name}?",
      accept: "Remove maker",
      is_destructive: true,
    ) {
      await Server.makers.remove(@decision.seen)
      router.push("/makers")
    }
  }

  <div class="row">
    <button on.click={@is_editing = true}>"Edit"</button>
    if not has_works {
      <button class="ghost" on.click={remove()}>"Remove"</button>
    }
  </div>
  if @is_editing {
    <EditMakerDialog maker={maker} on.close={@is_editing = false}/>
  }
}
