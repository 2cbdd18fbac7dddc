// Chooses a work's makers, and says what that choice would mean before it's saved.
import editing { Draft }
import widgets/combobox { Option }
import ../../share/copyright
import ../../src/makers { Credit }
import ../../src/roster
import ../../src/term { Law }

// Those in `saved` count towards the outcome even if they aren't chosen, since a save leaves them
// on.
pub view MakerPicker(edit chosen: Draft<List<Text>>, saved: List<Text>, on.new_maker) {
  var typed = ""
  var picked = List<Option>()  // These name the chips while `credits` is being fetched again.
  live ids = @chosen.value() else []
  live matches = Server.roster.suggest(@typed)
  live credits = Server.roster.credits(@ids + saved)
  live law = Server.term.current()
  live named = @credits?.map(as_option) else @picked
  live chips =
    @ids.map(id => @named.first_where(it => it.value == id) else Option { value: id, label: "…" })

  <div class="field" tabindex="-1" form-part={edit @chosen}>
    <label for="makers">"Makers"</label>
    <combobox.MultiSelect
      id="makers"
      placeholder="Type a name"
      chosen={@chips}
      options={@matches?.map(as_option)}
      no_options="No maker has that name."
      on.search={@typed = value}
      on.change={
        @chosen.set(value.map(option => option.value))
        @picked = value
      }
    >
      view row(option) {
        <span class="titled">
          {option.label}
          <small>{@matches?.first_where(it => it.id == option.value)?.about else ""}</small>
        </span>
      }
    </combobox.MultiSelect>
    <small class="muted">
      "Name everyone who had a creative part in it. "
      <button type="button" class="link" on.click={on.new_maker()}>"Add a new maker"</button>
    </small>
  </div>
  if @credits is some(credits) and @law is some(law) and not credits.is_empty() {
    <Outcome credits={credits} law={law}/>
  }
}

fn as_option(maker: Credit) -> Option {
  Option { value: maker.id, label: "{maker.name} († {maker.death.label().lower_ascii()})" }
}

view Outcome(credits: List<Credit>, law: Law) {
  live release = copyright.release_years(credits.map(maker => maker.death), law.term)
  live is_free = copyright.status(@release, law.year) is :free

  <p class="alert outcome" class.warning={@is_free} role="status">
    "Release year: {@release.label()}. "
    if @is_free {
      "Visitors will see this work as free, so check that no maker is missing."
    } else {
      "Visitors won't see this work yet."
    }
  </p>
}
