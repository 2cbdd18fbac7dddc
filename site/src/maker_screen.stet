// All that's known of one maker.
import calls
import router
import widgets/dialog
import ../../src/account
import ../../src/makers { Profile }
import ./death_panel { DeathPanel }
import ./history_list { HistoryList }
import ./layout { Office }
import ./maker_forms { EditMakerDialog }

view MakerScreen(id: Text) at "/makers/{id}" in Office {
  live me = await Server.account.me()
  live page = await Server.makers.page(id)
  live maker = @page.maker

  <title>{@maker.details.name}</title>
  <header>
    <hgroup><h1>{@maker.details.name}</h1><p>{@maker.details.about}</p></hgroup>
    if @me.may_catalog { <MakerButtons maker={@maker}/> }
  </header>
  <DeathPanel maker={@maker} history={@page.history} me={@me}/>
  <section><h2>"History"</h2><HistoryList changes={@page.history}/></section>
}

view MakerButtons(maker: Profile) {
  live decision = calls.deciding_on(maker)
  var is_editing = false

  action remove() {
    skip if running

    if await dialog.confirm(
      "Remove {maker.details.name}?",
      accept: "Remove maker",
      is_destructive: true,
    ) {
      await Server.makers.remove(@decision.seen)
      router.push("/makers")
    }
  }

  <button on.click={@is_editing = true}>"Edit"</button>
  <button class="ghost" on.click={remove()}>"Remove"</button>
  if @is_editing {
    <EditMakerDialog maker={maker} on.close={@is_editing = false}/>
  }
}
