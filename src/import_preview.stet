// Puts an import's changes into words, and works out what they'd do to the gallery.
import fields
import ../share/copyright { release_years, status }
import ../share/years { Death, Span }
import ./dating { Dating, Proposal }
import ./import_changes { Amendment, Changes, NewRange, NewWork, Who }
import ./import_plan { Plan }
import ./rights
import ./state { MakerDetails, State, WorkDetails }

// One change. `subject` is a work's title or a maker's name, and `detail` is its number or their
// description.
pub data ChangeRow { key place: Int, subject: Text, detail: Text, what: Text, was: Text, now: Text }

// A work, and a remark about it.
pub data WorkNote { key place: Int, title: Text, number: Text, note: Text }

pub ChangeRow is fields.Fields
pub WorkNote is fields.Fields

// `entering` and `leaving` have the gallery's works with their new release years, and `staying` has
// the makers whom the file omits.
pub data Summary {
  new_works: Int,
  changed_works: Int,
  unchanged_works: Int,
  new_makers: Int,
  proposals: Int,
  changes: List<ChangeRow> = [],
  entering: List<WorkNote> = [],
  leaving: List<WorkNote> = [],
  staying: List<WorkNote> = [],
}

pub fn summarize(db: State, plan: Plan, this_year: Int) -> Summary {
  changes = plan.changes
  var summary = Summary {
    new_works: changes.new_works.size,
    changed_works: changes.amendments.size,
    unchanged_works: plan.omitted.size - changes.amendments.size,
    new_makers: changes.new_makers.size,
    proposals: changes.ranges.size + changes.new_makers.count(maker => maker.range is not none),
  }

  // What replaces something comes first, since it most needs a look.
  for id, amendment in changes.amendments {
    summary.list_amendment(db, changes, saved_work(db, id), amendment)
  }

  for id, range in changes.ranges {
    summary.list_range(rights.credited_maker(db, id).details, range)
  }

  for work in changes.new_works { summary.list_new_work(db, changes, work) }
  for maker in changes.new_makers {
    summary.list(maker.details.name, maker.details.about, "New maker", "", described(maker.details))
    if maker.range is some(range) { summary.list_range(maker.details, range) }
  }

  for id, omitted in plan.omitted {
    if omitted.is_empty() { continue }
    note(edit summary.staying, saved_work(db, id), names(db, changes, saved_makers(omitted)))
  }

  summary.compare_galleries(db, changes, this_year)
  summary
}

fn saved_work(db: State, id: Str) -> WorkDetails {
  db.works.get(id)?.details else panic("the plan found it")
}

fn saved_makers(ids: [Text]) -> List<Who> { ids.map(id => Who.saved(id)) }

fn note(edit notes: List<WorkNote>, work: WorkDetails, note: Str) {
  notes.push(WorkNote { place: notes.size, title: work.title, number: work.number, note })
}

// ## The changes

fn Summary.list(edit self, subject: Str, detail: Str, what: Str, was: Str, now: Str) {
  @changes.push(ChangeRow { place: @changes.size, subject, detail, what, was, now })
}

fn Summary.list_amendment(
  edit self,
  db: State,
  changes: Changes,
  work: WorkDetails,
  amendment: Amendment,
) {
  (title, number) = (work.title, work.number)
  if amendment.title is some(it) { @list(title, number, "Title", it.was, it.now) }
  if amendment.kind is some(it) { @list(title, number, "Kind", it.was.title, it.now.title) }
  if amendment.dated is some(it) { @list(title, number, "Date", it.was, it.now) }
  if amendment.description is some(it) { @list(title, number, "Description", it.was, it.now) }
  if not amendment.joining.is_empty() {
    @list(title, number, "Makers added", "", names(db, changes, amendment.joining))
  }
}

fn Summary.list_new_work(edit self, db: State, changes: Changes, work: NewWork) {
  details = work.details
  lines: [Str] = [
    details.kind.title,
    "By {names(db, changes, work.makers)}",
    details.dated,
    details.description,
  ]
  @list(
    details.title,
    details.number,
    "New work",
    "",
    lines.filter(it => not it.is_empty()).join("\n"),
  )
}

fn Summary.list_range(edit self, maker: MakerDetails, range: NewRange) {
  var was = if range.approved == Span {} {
    "Unknown"
  } else {
    "{range.approved.label()} (approved)"
  }

  if range.waiting is some(waiting) { was += "\n{waiting.label()} (waiting, and will be replaced)" }
  @list(
    maker.name,
    maker.about,
    "Proposed death years",
    was,
    "{range.death.label()}\nSource: {range.source}",
  )
}

fn names(db: State, changes: Changes, makers: [Who]) -> Text {
  makers
    .map(who => match who {
      :saved(id) => described(rights.credited_maker(db, id).details)
      :added(place) => described(changes.new_makers[place].details)
    })
    .join(", ")
}

// Makers may share a name.
fn described(maker: MakerDetails) -> Text {
  if maker.about.is_blank() { maker.name } else { "{maker.name} ({maker.about})" }
}

// ## The gallery

// A range affects all of its maker's works, so this looks at those outside the file too.
fn Summary.compare_galleries(edit self, db: State, changes: Changes, this_year: Int) {
  for row in db.works.all() {
    (id, work) = (row.key(), row.value())
    joining = changes.amendments.get(id)?.joining else []
    release = release_after(db, changes, saved_makers(work.details.maker_ids) + joining)
    match (rights.is_free(db, work, this_year), status(release, this_year) is :free) {
      (true, false) => note(edit @leaving, work.details, release.label())
      (false, true) => panic("an import frees no saved work")
      else => {}
    }
  }

  for work in changes.new_works {
    release = release_after(db, changes, work.makers)
    if status(release, this_year) is :free { note(edit @entering, work.details, release.label()) }
  }
}

fn release_after(db: State, changes: Changes, makers: [Who]) -> Span {
  release_years(makers.map(who => death_after(db, changes, who)), db.term)
}

// The years that would count for a maker. Who proposes them makes no difference.
fn death_after(db: State, changes: Changes, who: Who) -> Death {
  (dating, range) = match who {
    :saved(id) => (rights.credited_maker(db, id).dating, changes.ranges.get(id)?.death)
    :added(place) => (Dating(), changes.new_makers[place].range?.death)
  }

  if range is some(death) {
    dating.with_proposal(Proposal(death, "")).possible()
  } else {
    dating.possible()
  }
}
