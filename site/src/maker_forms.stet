// The dialogs that say who a maker is.
import editing { Draft }
import widgets/dialog
import ../../share/lines { on_one_line }
import ../../src/makers { MakerDetails, Profile }
import ./layout { Field }

pub view NewMakerDialog(on.add: Text, on.close) {
  var draft = Draft<MakerDetails>.blank()

  <dialog.AlertDialog aria-label="New maker" on.close={on.close()}>
    <h2>"New maker"</h2>
    <form
      edits={edit @draft}
      key={1}
      on.submit={
        id = await Server.makers.add(form)
        await on.add(id)
        on.close()
      }
    >
      <MakerFields maker={edit @draft}/>
      <footer>
        <button type="button" on.click={on.close()}>"Cancel"</button>
        <button class="primary">"Add"</button>
      </footer>
    </form>
  </dialog.AlertDialog>
}

pub view EditMakerDialog(maker: Profile, on.close) {
  var draft = Draft.of(maker.details)

  <dialog.AlertDialog aria-label="Edit maker" on.close={on.close()}>
    <h2>"Edit maker"</h2>
    <form
      edits={edit @draft}
      key={maker.id}
      on.submit={
        await Server.makers.update(maker.id, form)
        on.close()
      }
    >
      <MakerFields maker={edit @draft}/>
      <footer>
        <button type="button" on.click={on.close()}>"Cancel"</button>
        <button class="primary">"Save"</button>
      </footer>
    </form>
  </dialog.AlertDialog>
}

// Older imports saved line breaks, so the one-line fields don't show the draft just as it is.
view MakerFields(edit maker: Draft<MakerDetails>) {
  <Field
    label="Name"
    value={on_one_line(@maker.name.text())}
    on.input={editing.enter(edit @maker.name, value)}
    form-part={edit @maker.name}
    required
    autofocus
  />
  <Field
    label="Description"
    hint="Such as “Poster designer, born in Haarlem in 1889”. Visitors can read this."
    value={on_one_line(@maker.about.text())}
    on.input={editing.enter(edit @maker.about, value)}
    form-part={edit @maker.about}
  />
}
