// A cataloger proposes a range of death years for a maker, and may withdraw it.
import calls { Seen }
import server/backend { Tx, User }
import ../share/years { Death, Span, Year, are_in_order, dutch_year }
import ./access
import ./dating { Dating, Proposal }
import ./history
import ./makers { Profile, is_as_opened, is_redated, profile }
import ./rights
import ./state { Maker, Reason, State }

const changed_meanwhile =
  "A colleague has changed this maker since you looked. Check what they did, and then try again."

export mutation propose(
  user: User,
  edit db: State,
  edit tx: Tx,
  seen: Seen<Profile>,
  earliest: Year?,
  latest: Year?,
  source: Reason,
) {
  spec could_be_true = if earliest is some(year) {
    year <= dutch_year(old tx.now) and year <= (latest else year)
  }

  spec is_new = earliest != seen.value.approved.earliest or latest != seen.value.approved.latest
  claim succeeds
    == (access.may(user, :catalog)
      and is_as_opened(old db, seen.value)
      and could_be_true
      and is_new
      and keeps_later_death(seen.value, latest))
  claim if succeeds {
    is_redated(old db, db, seen.value, seen.value.approved, proposed: Span { earliest, latest })
  }

  // A range that's within the years that already counted widens no work's.
  claim if succeeds
      and (old db).makers.row(seen.value.id) is some(saved)
      and Span { earliest, latest }.is_within(saved.dating.possible()) {
    rights.no_work_widens(old db, db)
  }

  claim rights.no_work_is_free_sooner(old db, db)

  id = seen.value.id
  maker = access.maker(db, user, id, :catalog)
  seen.check_unchanged(profile(id, maker), changed_meanwhile)
  death = checked_range(earliest, latest, dutch_year(tx.now))
  submit(edit db, edit tx, id, maker, death, source)
}

// Makes these years the caller's proposal, in place of any that's waiting.
pub fn submit(edit db: State, edit tx: Tx, id: Str, maker: Maker, death: Death, source: Reason) {
  check_later_death_stays(maker.dating, death)
  if death == maker.dating.approved {
    fail calls.invalid("Those are the years that the catalog already has.")
  }

  dating = maker.dating.with_proposal(Proposal(death, tx.user_id))
  db.makers.put(id, Maker { ..maker, dating })
  history.record(edit db, edit tx, id, maker.details.name, :proposed(death), source)
}

pub fn checked_range(earliest: Year?, latest: Year?, this_year: Int) -> Death {
  if not are_in_order(earliest, latest) {
    fail calls.invalid("The latest year can't be before the earliest.", field: "latest")
  }

  if earliest is some(year) and year > this_year {
    fail calls.invalid("The earliest year can't be in the future.", field: "earliest")
  }

  Span { earliest, latest }
}

export mutation withdraw(user: User, edit db: State, edit tx: Tx, seen: Seen<Profile>) {
  claim succeeds
    == (access.may(user, :catalog)
      and is_as_opened(old db, seen.value)
      and seen.value.proposed is not none
      and keeps_later_death(seen.value, seen.value.approved.latest))
  claim if succeeds {
    is_redated(old db, db, seen.value, seen.value.approved, proposed: none)
  }

  claim rights.no_work_widens(old db, db)
  claim rights.no_work_is_free_sooner(old db, db)

  id = seen.value.id
  maker = access.maker(db, user, id, :catalog)
  seen.check_unchanged(profile(id, maker), changed_meanwhile)
  proposal = maker.dating.proposal else fail calls.invalid("No range is waiting for approval.")
  check_later_death_stays(maker.dating, maker.dating.approved)
  db.makers.put(id, Maker { ..maker, dating: maker.dating.without_proposal(was_sent_back: false) })
  history.record(edit db, edit tx, id, maker.details.name, :withdrew(proposal.death))
}

// A later death may be all that keeps a work out of the gallery, so only the officer can undo it.
pub fn check_later_death_stays(dating: Dating, replacement: Span) {
  waiting = dating.proposal?.death else return
  if waiting.ends_after(dating.approved) and waiting.ends_after(replacement) {
    fail calls.invalid(
      "“{waiting.label()}” ends later than the approved range, so the rights officer has to send it back first."
    )
  }
}

// Whether a waiting range that ends after the approved one would end no earlier in this year.
spec fn keeps_later_death(opened: Profile, latest: Int?) -> Bool {
  if opened.proposed is some(waiting) and opened.approved.latest is some(approved) {
    match waiting.latest {
      some(own) => own <= approved or own <= (latest else own)
      none => latest is none
    }
  }
}
