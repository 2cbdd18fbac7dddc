// How saved data may change. `State.rules` holds every change to each of these.
import server/private_rows { Private }
import server/saved_state { Tx }
import ./dating { Dating }
import ./roles
import ./roles { Duty, Role }
import ./state { Entry, Event, Makers, State, Work, WorkDetails, term_id }

fn may(tx: Tx, duty: Duty) -> Bool { roles.with_rank(tx.role).may(duty) }

// A change to an account isn't among the changed rows, so this reads them all. There's at most one
// for each colleague.
pub fn inviters_are_admins(after: State, tx: Tx) -> Bool {
  after.inviters.all().values().all(id => {
    tx.members.get(id) is some(member) and member.role == Role.admin.rank() and not member.disabled
  })
}

// Tests each maker whose years have changed. A new maker starts with nothing known.
fn all_redated(
  before: State,
  after: State,
  is_allowed: pure fn(Str, Dating, Dating) -> Bool,
) -> Bool {
  after.makers.all_changes(before.makers, (id, old_maker, new_maker) => {
    dating = new_maker?.dating else return true
    previous = old_maker?.dating else Dating()
    dating == previous or is_allowed(id, previous, dating)
  })
}

pub fn only_catalogers_catalog(before: State, after: State, tx: Tx) -> Bool {
  same_makers = after.makers.all_changes(before.makers, (_, old_maker, new_maker) => {
    old_maker?.details == new_maker?.details
  })

  // An approval, which the next rule covers, is the only change that anyone else makes to a work.
  same_works = after.works.all_changes(before.works, (_, old_work, new_work) => {
    old_work is some(was) and new_work is some(now) and has_lost_maker(was, now)
  })

  may(tx, :catalog) or (same_makers and same_works)
}

pub fn makers_come_off_as_asked(before: State, after: State, tx: Tx) -> Bool {
  after.works.all_changes(before.works, (id, old_work, new_work) => {
    (some(was), some(now)) = (old_work, new_work) else return true
    if not has_lost_maker(was, now) { return true }

    request = before.requests.get(id) else return false
    maker_ids = was.details.maker_ids.filter(it => not request.leaving.has(it))
    may(tx, :decide)
      and request.author_id != tx.user_id
      and now == Work { ..was, details: WorkDetails { ..was.details, maker_ids } }
      and not after.requests.has(id)
  })
}

// A work may have thousands of makers, so this doesn't compare them pair by pair.
fn has_lost_maker(was: Work, now: Work) -> Bool {
  claim result == was.details.maker_ids.any(id => not now.details.maker_ids.has(id))

  credited = Set.of(now.details.maker_ids)
  was.details.maker_ids.any(id => not credited.has(id))
}

pub fn requests_are_signed(before: State, after: State, tx: Tx) -> Bool {
  after.requests.all_changes(before.requests, (_, old_request, new_request) => {
    request = new_request else return may(tx, :catalog) or may(tx, :decide)
    is_same =
      old_request?.leaving == request.leaving and old_request?.author_id == request.author_id
    may(tx, :catalog) and (is_same or request.author_id == tx.user_id)
  })
}

// A work's history only grows, so no revision is used twice.
pub fn requests_are_renewed(before: State, after: State) -> Bool {
  after.requests.all_changes(before.requests, (id, _, _) => is_renewed(before, after, id))
    and after.works.all_changes(before.works, (id, old_work, new_work) => {
      (some(was), some(now)) = (old_work, new_work) else return true
      was.details.maker_ids == now.details.maker_ids or is_renewed(before, after, id)
    })
}

fn is_renewed(before: State, after: State, id: Str) -> Bool {
  request = after.requests.get(id) else return true
  before.history.count_under(id) < request.revision <= after.history.count_under(id)
}

pub fn request_fits(db: State, id: Str) -> Bool {
  leaving = db.requests.get(id)?.leaving else return true
  credited = db.works.get(id)?.details.maker_ids else return false
  not leaving.is_empty()
    and leaving.all(it => credited.has(it))
    and credited.any(it => not leaving.has(it))
}

pub fn proposals_are_signed(before: State, after: State, tx: Tx) -> Bool {
  all_redated(before, after, (_, _, dating) => match dating.proposal {
    some(proposal) => may(tx, :catalog) and proposal.author_id == tx.user_id
    none => may(tx, :catalog) or may(tx, :decide)
  })
}

pub fn approvals_follow_proposals(before: State, after: State, tx: Tx) -> Bool {
  all_redated(before, after, (_, previous, dating) => {
    if dating.approved == previous.approved { return true }
    proposal = previous.proposal else return false
    may(tx, :decide) and dating.approved == proposal.death and proposal.author_id != tx.user_id
  })
}

// An earlier latest year can free a work, so it takes an approval or a sending back. An admin's
// withdrawal is neither.
pub fn only_decisions_bring_deaths_forward(before: State, after: State, tx: Tx) -> Bool {
  all_redated(before, after, (_, previous, dating) => {
    is_earlier = match (previous.possible().latest, dating.possible().latest) {
      (some(was), some(now)) => now < was
      (none, some(_)) => true
      (_, none) => false
    }

    is_decided = dating.was_sent_back or dating.approved != previous.approved
    not is_earlier or (may(tx, :decide) and is_decided)
  })
}

pub fn revisions_go_up(before: State, after: State) -> Bool {
  all_redated(before, after, (_, previous, dating) => dating.revision > previous.revision)
}

pub fn only_officers_set_term(before: State, after: State, tx: Tx) -> Bool {
  after.term == before.term or may(tx, :decide)
}

pub fn changes_are_recorded(before: State, after: State) -> Bool {
  after.makers.all_changes(before.makers, (id, _, _) => has_new_entry(before, after, id))
    and after.works.all_changes(before.works, (id, _, _) => has_new_entry(before, after, id))
    and after.requests.all_changes(before.requests, (id, _, _) => has_new_entry(before, after, id))
    and (after.term == before.term or has_new_entry(before, after, term_id))
}

fn has_new_entry(before: State, after: State, subject_id: Str) -> Bool {
  after.history.count_under(subject_id) > before.history.count_under(subject_id)
}

// Its makers decide when a work is free, so an entry has to spell them out.
pub fn attributions_are_recorded(before: State, after: State, tx: Tx) -> Bool {
  after.works.all_changes(before.works, (id, old_work, new_work) => {
    work = new_work else return true
    ids = work.details.maker_ids
    if old_work?.details.maker_ids == ids { return true }

    event: Event = match (old_work, before.requests.get(id)) {
      (none, _) => :added
      (some(was), some(request)) if has_lost_maker(was, work) =>
        :approved_request(names(before, request.leaving))
      (some(_), _) => :edited
    }

    note: Text = match old_work?.details.maker_ids {
      some(old_ids) => "It was by {names(before, old_ids)}, and is now by {names(after, ids)}."
      none => "By {names(after, ids)}."
    }

    needed = Private(tx.user_id, Entry { at: tx.now, subject: work.details.title, event, note })
    has_gained(before, after, id, needed)
  })
}

// An import adds thousands of entries, so this reads only the subject's own.
fn has_gained(before: State, after: State, subject_id: Text, needed: Private<Entry>) -> Bool {
  claim result == is_new_entry(before, after, subject_id, needed)

  keys = after.history.all().under(subject_id).keys()
  keys.any(key => after.history.get(key) == needed and not before.history.has(key))
}

pub spec fn is_new_entry(
  before: State,
  after: State,
  subject_id: Text,
  entry: Private<Entry>,
) -> Bool {
  any serial: Text {
    after.history.row((subject_id, serial)) == entry
      and before.history.row((subject_id, serial)) is none
  }
}

// Makers may share a name, and it's their years that free a work, so an entry has to give both.
pub fn names(db: State, ids: List<Text>) -> Text {
  claim result == names_in(db.makers, ids)

  credits: List<Text> = ids.map(id => match db.makers.get(id) {
    some(maker) => "{maker.details.name} († {maker.dating.possible().label()})"
    none => "nobody"
  })

  credits.join(", ")
}

// The same for proofs, where no text is too long.
pub spec fn names_in(makers: Makers, ids: [Text]) -> Text {
  ids.map(id => name_in(makers, id)).join(", ")
}

spec fn name_in(makers: Makers, id: Text) -> Text {
  maker = makers.row(id) else return "nobody"
  "{maker.details.name} († {maker.dating.possible().label()})"
}

pub fn history_is_honest(before: State, after: State, tx: Tx) -> Bool {
  after.history.all_changes(before.history, (_, old_entry, new_entry) => {
    old_entry is none and new_entry?.owner == tx.user_id
  })
}
