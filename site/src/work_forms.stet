// The screens on which a cataloger adds a work or edits one.
import drafts
import editing { Draft }
import router
import ../../share/lines { on_one_line }
import ../../src/account
import ../../src/works { Kind, WorkDetails, WorkEdit }
import ./layout { Field, Office }
import ./maker_forms { NewMakerDialog }
import ./maker_picker { MakerPicker }
import ./request_panel { leaving_names }

// Someone else may follow a link to these screens, and shouldn't fill in a form only to be refused.
pub view ForCatalogers(children: view()) in Office {
  live me = await Server.account.me()

  if @me.may_catalog { children() } else { <h1>"Only a cataloger can do that."</h1> }
}

view NewWorkScreen() at "/works/new" in ForCatalogers {
  var draft = Draft<WorkDetails>.blank()
  var is_adding_maker = false

  <title>"New work"</title>
  <h1>"New work"</h1>
  <form
    class="card long-form"
    edits={edit @draft}
    key={1}
    on.submit={
      id = await Server.works.add(form)
      form.reset()
      router.push("/works/{id}")
    }
  >
    <WorkFields work={edit @draft} on.new_maker={@is_adding_maker = true}/>
    <drafts.Autosave name="work"/>
    <footer>
      <button
        type="button"
        on.click={
          form.reset()
          router.push("/works")
        }
      >
        "Cancel"
      </button>
      <button class="primary">"Save"</button>
    </footer>
  </form>
  if @is_adding_maker {
    <NewMakerDialog on.add={@draft.maker_ids.add().set(value)} on.close={@is_adding_maker = false}/>
  }
}

view EditWorkScreen(id: Text) at "/works/{id}/edit" in ForCatalogers {
  live page = await Server.works.page(id)
  var draft = Draft.of(WorkEdit { details: @page.work.details })
  var is_adding_maker = false
  live chosen = @draft.details.maker_ids.value() else []
  live leaving = @page.makers.filter(maker => not @chosen.has(maker.id))

  <title>"Edit {@page.work.details.title}"</title>
  <h1>"Edit {@page.work.details.title}"</h1>
  <form
    class="card long-form"
    edits={edit @draft}
    key={id}
    on.submit={
      await Server.works.update(id, form)
      router.push("/works/{id}")
    }
  >
    <WorkFields
      work={edit @draft.details}
      saved_makers={@page.work.details.maker_ids}
      on.new_maker={@is_adding_maker = true}
    />
    if not @leaving.is_empty() {
      <p class="alert warning asking" role="status">
        "Saving asks the rights officer to take {@leaving.map(it => it.name).join(", ")} off this work. Nobody comes off until that's approved, but the rest of your edit is saved at once."
        if @page.request is some(waiting) {
          " This replaces the waiting request to take off {leaving_names(waiting.opened)}."
        }
      </p>
      <div>
        <label>"Why should they come off?" <textarea value={edit @draft.reason}></textarea></label>
      </div>
    } else if @page.request is some(waiting) {
      <p class="alert waiting">
        "A request to take off {leaving_names(waiting.opened)} is waiting. Saving leaves it waiting."
      </p>
    }
    <drafts.Autosave name="work"/>
    <footer>
      <button
        type="button"
        on.click={
          form.reset()
          router.push("/works/{id}")
        }
      >
        "Cancel"
      </button>
      <button class="primary">"Save"</button>
    </footer>
  </form>
  if @is_adding_maker {
    <NewMakerDialog
      on.add={@draft.details.maker_ids.add().set(value)}
      on.close={@is_adding_maker = false}
    />
  }
}

// Older imports saved line breaks, so the one-line fields don't show the draft just as it is.
view WorkFields(edit work: Draft<WorkDetails>, saved_makers: List<Text> = [], on.new_maker) {
  <Field
    label="Title"
    value={on_one_line(@work.title.text())}
    on.input={editing.enter(edit @work.title, value)}
    form-part={edit @work.title}
    required
  />
  <div class="columns">
    <Field
      label="Object number"
      value={on_one_line(@work.number.text())}
      on.input={editing.enter(edit @work.number, value)}
      form-part={edit @work.number}
      required
    />
    <div>
      <label>
        "Kind"
        <select value={edit @work.kind}>
          for kind in Kind.all key kind { <option value={kind.name}>{kind.title}</option> }
        </select>
      </label>
    </div>
    <Field
      label="Date"
      placeholder="c. 1925"
      value={on_one_line(@work.dated.text())}
      on.input={editing.enter(edit @work.dated, value)}
      form-part={edit @work.dated}
    />
  </div>
  <MakerPicker chosen={edit @work.maker_ids} saved={saved_makers} on.new_maker={on.new_maker()}/>
  <div>
    <label>"Description for visitors" <textarea value={edit @work.description}></textarea></label>
  </div>
}
