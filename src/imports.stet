// A cataloger previews a file, and then confirms it. The server keeps nothing in between, so the
// page sends the file both times.
import calls
import server/backend { Now, Tx, User }
import ../share/import_format { out_of_date }
import ../share/years { Span, dutch_year }
import ./access
import ./capacity
import ./import_cells { Problem }
import ./import_file { read_sheet }
import ./import_plan { Plan, plan_import }
import ./import_preview { Summary, summarize }
import ./import_save
import ./import_spec { is_imported }
import ./rights
import ./state { State }

const max_problems_shown = 100

pub type Verdict =
  | blocked(count: Int, first: List<Problem>)
  | ready(summary: Summary, fingerprint: Text)

// `ignored` has the headings of the columns that weren't read.
pub data Preview { ignored: List<Text>, verdict: Verdict }

export query preview(user: User, db: State, now: Now, file: List<u8>) -> Preview {
  access.permit(user, :catalog)
  sheet = read_sheet(file)
  plan = plan_import(db, sheet, dutch_year(now))
  count = plan.problems.size
  verdict: Verdict = if count > 0 {
    :blocked(count, plan.problems[..min(count, max_problems_shown)])
  } else if not capacity.has_room(db, plan.changes.growth()) {
    fail calls.invalid(capacity.full)
  } else {
    :ready(summarize(db, plan, dutch_year(now)), plan.changes.fingerprint())
  }

  Preview { ignored: sheet.ignored, verdict }
}

// `fingerprint` is the preview's. The changes are worked out again, so it can't choose them.
export mutation confirm(
  user: User,
  edit db: State,
  edit tx: Tx,
  file: List<u8>,
  fingerprint: Text,
) {
  // It saves just the changes that the file calls for now, and only if they have that fingerprint.
  claim if succeeds {
    access.may(user, :catalog)
      and read_sheet(file) returns sheet
      and is_carried_out(
        old db,
        db,
        old tx,
        plan_import(old db, sheet, dutch_year(old tx.now)),
        fingerprint,
      )
  }

  // Whatever those are, and even for an admin, no range is approved, no maker comes off a work, and
  // no work is free sooner.
  claim if succeeds {
    every id: Text {
      (db.makers.row(id)?.dating.approved else Span {})
        == ((old db).makers.row(id)?.dating.approved else Span {})
    }
  }

  claim if succeeds {
    every id: Text {
      if (old db).works.row(id) is some(was) {
        db.works.row(id) is some(now)
          and every maker in was.details.maker_ids { now.details.maker_ids.has(maker) }
      }
    }
  }

  claim if succeeds { rights.no_work_is_free_sooner(old db, db) }

  access.permit(user, :catalog)
  plan = plan_import(db, read_sheet(file), dutch_year(tx.now))
  if not plan.problems.is_empty() or plan.changes.fingerprint() != fingerprint {
    fail calls.invalid(
      "The catalog has changed since this preview, so the file would now do something else. Nothing was saved."
    ).with_code(out_of_date)
  }

  _ = import_save.save(edit db, edit tx, plan.changes)
}

spec fn is_carried_out(before: State, after: State, tx: Tx, plan: Plan, fingerprint: Text) -> Bool {
  plan.problems.is_empty()
    and plan.changes.fingerprint() == fingerprint
    and any maker_ids: List<Text> {
      any work_ids: List<Text> {
        is_imported(before, after, tx, plan.changes, maker_ids, work_ids)
      }
    }
}
