// A cataloger previews a file, and then confirms it. The server keeps nothing in between, so the
// page sends the file both times.
import server/backend { Now, User }
import ../share/years { dutch_year }
import ./access
import ./import_cells { Problem }
import ./import_file { read_sheet }
import ./import_plan { plan_import }
import ./import_preview { Summary, summarize }
import ./state { State }

const max_problems_shown = 100

pub type Verdict = blocked(count: Int, first: List<Problem>) | ready(summary: Summary)

// `ignored` has the headings of the columns that weren't read.
pub data Preview { ignored: List<Text>, verdict: Verdict }

export query preview(user: User, db: State, now: Now, file: List<u8>) -> Preview {
  access.permit(user, :catalog)
  sheet = read_sheet(file)
  plan = plan_import(db, sheet, dutch_year(now))
  count = plan.problems.size
  verdict: Verdict = if count > 0 {
    :blocked(count, plan.problems[..min(count, max_problems_shown)])
  } else {
    :ready(summarize(db, plan, dutch_year(now)))
  }

  Preview { ignored: sheet.ignored, verdict }
}
