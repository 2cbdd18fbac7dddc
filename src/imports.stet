// A cataloger previews a file, and then confirms it. The server keeps nothing in between, so the
// page sends the file both times.
import calls
import server/backend { Now, Tx, User }
import ../share/import_format { out_of_date }
import ../share/years { dutch_year }
import ./access
import ./import_cells { Problem }
import ./import_file { read_sheet }
import ./import_plan { plan_import }
import ./import_preview { Summary, summarize }
import ./import_save
import ./state { State }

const max_problems_shown = 100

pub type Verdict =
  | blocked(count: Int, first: List<Problem>)
  | ready(summary: Summary, fingerprint: Text)

// `ignored` has the headings of the columns that weren't read.
pub data Preview { ignored: List<Text>, verdict: Verdict }

export query preview(user: User, db: State, now: Now, file: List<u8>) -> Preview {
  access.permit(user, :catalog)
  sheet = read_sheet(file)
  plan = plan_import(db, sheet, dutch_year(now))
  count = plan.problems.size
  verdict: Verdict = if count > 0 {
    :blocked(count, plan.problems[..min(count, max_problems_shown)])
  } else {
    :ready(summarize(db, plan, dutch_year(now)), plan.changes.fingerprint())
  }

  Preview { ignored: sheet.ignored, verdict }
}

// `fingerprint` is the preview's. The changes are worked out again, so it can't choose them.
export mutation confirm(
  user: User,
  edit db: State,
  edit tx: Tx,
  file: List<u8>,
  fingerprint: Text,
) {
  access.permit(user, :catalog)
  plan = plan_import(db, read_sheet(file), dutch_year(tx.now))
  if not plan.problems.is_empty() or plan.changes.fingerprint() != fingerprint {
    fail calls.invalid(
      "The catalog has changed since this preview, so the file would now do something else. Nothing was saved."
    ).with_code(out_of_date)
  }

  import_save.save(edit db, edit tx, plan.changes)
}
