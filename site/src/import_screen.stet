// The screen on which a cataloger previews a spreadsheet's file, and then imports it.
import icons { Icon }
import router
import uploads
import widgets/toasts
import ../../share/import_format { max_bytes, out_of_date, sample, too_large }
import ../../src/imports { Preview }
import ./import_tables { Problems, Report }
import ./work_forms { ForCatalogers }

// The bytes are kept, so that what's confirmed is what was previewed, even if the file is saved
// again meanwhile.
data Previewed { bytes: List<u8>, preview: Preview }

view ImportScreen() at "/works/import" in ForCatalogers {
  var file_name = ""
  var shown: Previewed? = none
  var refusal: Text? = none
  var is_out_of_date = false

  fn start_over() { (@shown, @refusal, @is_out_of_date) = (none, none, false) }

  fn show(bytes: List<u8>) {
    start_over()
    preview = await Server.imports.preview(bytes) catch problem {
      @refusal = problem.message
      return
    }

    @shown = Previewed { bytes, preview }
  }

  // `file` is none to preview the same bytes again.
  action open(file: File?) {
    restart if running

    chosen = file else {
      bytes = copy @shown?.bytes else return
      await show(bytes)
      return
    }

    start_over()
    @file_name = Files.name(chosen)
    if Files.size(chosen) > max_bytes {
      @refusal = too_large
    } else if await Files.read_bytes(chosen) is some(bytes) {
      await show(bytes)
    } else {
      @refusal = "That file couldn't be read. Choose it again."
    }
  }

  action confirm(bytes: List<u8>, fingerprint: Text) {
    skip if running

    await Server.imports.confirm(bytes, fingerprint) catch problem {
      if problem.code != out_of_date { fail problem }
      (@refusal, @is_out_of_date) = (problem.message, true)
      return
    }

    toasts.show("{@file_name} was imported.", kind: :success)
    router.push("/works")
  }

  fn choose(files: List<File>) {
    if files.first() is some(file) and not confirm.running { open(file) }
  }

  <title>"Import"</title>
  <header>
    <hgroup>
      <h1>"Import from a spreadsheet"</h1>
      <p>"You'll see what a file would change before anything is saved."</p>
    </hgroup>
    <button
      class="ghost"
      on.click={Files.download(Files.from_bytes("sample.csv", "text/csv", sample))}
    >
      <Icon name={icons.download}/>"Download a sample"
    </button>
  </header>
  <uploads.DropZone class="card stack" on.files={choose(value)}>
    <p>
      "Save it as UTF-8 CSV, of up to 20,000 rows and 5 MB, with a row for each maker of each work. It needs the columns Number, Title and Maker, and may have Kind, Date, Description, Maker description, Earliest death, Latest death and Source. An empty cell changes nothing, except that one death year alone leaves the other unknown."
    </p>
    <div class="row">
      <uploads.FileButton
        accept=".csv,text/csv"
        multiple={false}
        disabled={confirm.running}
        on.files={choose(value)}
      >
        "Choose a file"
      </uploads.FileButton>
      <span role="status">
        {if open.running { "Reading {@file_name}…" } else { @file_name }}
      </span>
    </div>
  </uploads.DropZone>
  if @refusal is some(refusal) {
    <div class="alert danger row" role="alert">
      <span>{refusal}</span>
      if @is_out_of_date {
        <button class="end" on.click={open(none)}>"Preview again"</button>
      }
    </div>
  } else if @shown is some(shown) {
    if not shown.preview.ignored.is_empty() {
      <p class="alert ignored">"These columns are ignored: {shown.preview.ignored.join(", ")}."</p>
    }
    match shown.preview.verdict {
      :blocked(count, first) => <Problems count={count} first={first}/>
      :ready(summary, fingerprint) => <Report summary={summary}>
        if summary.changes.is_empty() {
          <p class="alert" role="status">
            "The catalog already has all of this, so there's nothing to save."
          </p>
        } else {
          <div class="row">
            <button
              class="primary"
              disabled={confirm.running}
              on.click={confirm(shown.bytes, fingerprint)}
            >
              "Confirm import"
            </button>
            <span class="muted">
              {if confirm.running { "Saving…" } else { "Nothing has been saved yet." }}
            </span>
          </div>
        }
      </Report>
    }
  }
}
