// The rights officer approves a proposed range or a request to take makers off, or sends it back.
import calls { Seen }
import extra/data_table { Query, ServerPage }
import server/backend { Now, Tx, User }
import ../share/years { dutch_year }
import ./access
import ./approval_spec { are_approved, is_approvable }
import ./dating { Proposal }
import ./history
import ./history { Change }
import ./import_spec { goes_on }
import ./makers { Profile, dated_names, is_as_opened, is_redated, profile }
import ./requests
import ./requests { OpenedRequest, Pending, is_dropped, is_still_open }
import ./rights
import ./state { Maker, State }
import ./works { describe_new_makers }

pub type Reason = state.Reason

pub data Waiting { maker: Profile, proposal: Change, may_approve: Bool }

const page_size = 50

// One page of the ranges that are waiting, with the one that has waited longest first.
export query queue(user: User, db: State, page: Int) -> ServerPage<Waiting> {
  queue_page(
    access.makers_with_proposals(db, user),
    page,
    id => proposal_of(db, user, id),
    id => {
      maker = access.maker(db, user, id, :read)
      Waiting {
        maker: profile(id, maker),
        proposal: proposal_of(db, user, id),
        may_approve: access.may_approve(user, maker),
      }
    },
  )
}

fn proposal_of(db: State, user: User, id: Str) -> Change {
  history.of(db, user, id).first_where(change => change.event is :proposed(_))
    else panic("each proposal is in the history")
}

// The same for the requests to take makers off.
export query request_queue(user: User, db: State, now: Now, page: Int) -> ServerPage<Pending> {
  queue_page(
    access.works_with_requests(db, user),
    page,
    id => requests.asking(db, user, id),
    id => {
      requests.pending(db, user, id, access.work(db, user, id, :read), dutch_year(now))
        else panic("it has a request")
    },
  )
}

// Sources and reasons don't count towards the catalog's limit, so only one page's are kept.
fn queue_page<T: Owned + Copy, E>(
  ids: [Text],
  page: Int,
  waits_since: fn(Str) -> Change,
  shown: fn(Str) -> T fails E,
) -> ServerPage<T> {
  var places = ids.map(id => (waits_since(id).id, id))
  places.sort()
  found = Query { page, page_size }.page_of(places)
  ServerPage {
    rows: found.rows.map(((_, id)) => shown(id)),
    total: found.total,
    query: found.query,
  }
}

export query count(user: User, db: State) -> Int {
  access.makers_with_proposals(db, user).size + access.works_with_requests(db, user).size
}

spec fn can_decide(db: State, user: User, opened: Profile) -> Bool {
  access.may(user, :decide) and is_as_opened(db, opened) and opened.proposed is not none
}

export mutation approve(user: User, edit db: State, edit tx: Tx, seen: Seen<Profile>) {
  // She can approve someone else's range just when it's the revision that she opened, and that
  // saves the years that she saw.
  claim succeeds
    == (can_decide(old db, user, seen.value)
      and (old db).makers.row(seen.value.id)?.dating.proposal?.author_id != user.id)
  claim if succeeds {
    is_redated(old db, db, seen.value, approved: seen.value.proposed, proposed: none)
  }

  claim if succeeds { are_approved(old db, db, [seen.value.id]) }
  claim rights.no_work_widens(old db, db)

  id = seen.value.id
  maker = access.maker(db, user, id, :decide)
  proposal = opened_proposal(maker, seen)
  if not access.may_approve(user, maker) {
    fail calls.forbidden("You proposed this range, so someone else has to approve it.")
  }

  save_approval(edit db, edit tx, id, maker, proposal)
}

fn save_approval(edit db: State, edit tx: Tx, id: Str, maker: Maker, proposal: Proposal) {
  db.makers.put(id, Maker { ..maker, dating: maker.dating.with_approval() })
  history.record(edit db, edit tx, id, maker.details.name, :approved(proposal.death))
}

// A mutation that fails saves nothing, so a range that's refused undoes those before it.
export mutation approve_ticked(
  user: User,
  edit db: State,
  edit tx: Tx,
  ticked: Seen<List<Profile>>,
) {
  // She can approve up to 50 of other people's ranges just when each is the revision that she
  // ticked. Then those are all approved, and no other is.
  spec ids = ticked.value.map(it => it.id)
  claim succeeds
    == (access.may(user, :decide) and 1 <= ids.size <= 50 and every i in 0..ids.size {
      is_approvable(old db, user, ticked.value[i]) and not ids[..i].has(ids[i])
    })

  claim if succeeds { are_approved(old db, db, ids) }

  // She saves no years but those that she saw, and widens no work's.
  claim if succeeds {
    every opened in ticked.value { db.makers.row(opened.id)?.dating.approved == opened.proposed }
  }

  claim if succeeds { rights.no_work_widens(old db, db) }

  access.permit(user, :decide)
  if not (1 <= ticked.value.size <= page_size) {
    fail calls.invalid("Tick 1 to {page_size} ranges.")
  }

  for at, opened in ticked.value {
    invariant goes_on(old db, db, old tx, tx) and are_approved(old db, db, ids[..at])
    invariant every i in 0..at {
      is_approvable(old db, user, ticked.value[i]) and not ids[..i].has(ids[i])
    }

    approve_one_of_several(user, edit db, edit tx, opened)
  }
}

// Each refusal names the maker, so that she can tell which range stopped the rest.
fn approve_one_of_several(user: User, edit db: State, edit tx: Tx, opened: Profile) {
  claim succeeds == (access.may(user, :decide) and is_approvable(old db, user, opened))
  claim if succeeds {
    goes_on(old db, db, old tx, tx) and are_approved(old db, db, [opened.id])
  }

  (id, name) = (opened.id, opened.details.name)
  maker = access.find_maker(db, user, id)
    else fail calls.not_found("Nothing was approved. {name} is no longer in the catalog.")
  proposal = maker.dating.proposal
    else fail calls.invalid("Nothing was approved. The range for {name} is no longer waiting.")
  Seen.of(opened).check_unchanged(
    profile(id, maker),
    "Nothing was approved. {name} or their range has changed since you ticked it.",
  )
  if not access.may_approve(user, maker) {
    fail calls.forbidden(
      "Nothing was approved. You proposed the range for {name}, so someone else has to approve it."
    )
  }

  save_approval(edit db, edit tx, id, maker, proposal)
}

export mutation send_back(
  user: User,
  edit db: State,
  edit tx: Tx,
  seen: Seen<Profile>,
  reason: Reason,
) {
  claim succeeds == can_decide(old db, user, seen.value)
  claim if succeeds {
    is_redated(old db, db, seen.value, seen.value.approved, proposed: none)
  }

  claim rights.no_work_widens(old db, db)

  id = seen.value.id
  maker = access.maker(db, user, id, :decide)
  proposal = opened_proposal(maker, seen)
  db.makers.put(id, Maker { ..maker, dating: maker.dating.without_proposal(was_sent_back: true) })
  history.record(edit db, edit tx, id, maker.details.name, :sent_back(proposal.death), reason)
}

// Returns the maker's proposal, as long as it's still the one that the officer opened.
fn opened_proposal(maker: Maker, seen: Seen<Profile>) -> Proposal {
  seen.check_unchanged(
    profile(seen.value.id, maker),
    "This range has changed since you opened it, so your decision wasn't saved.",
  )
  maker.dating.proposal else fail calls.invalid("No range is waiting for approval.")
}

export mutation approve_request(
  user: User,
  edit db: State,
  edit tx: Tx,
  seen: Seen<OpenedRequest>,
) {
  // She can approve someone else's request just when it and the work's makers are as she opened
  // them, and that leaves the work with the makers whom she saw staying.
  spec id = seen.value.work_id
  claim succeeds
    == (access.may(user, :decide)
      and is_still_open(old db, seen.value)
      and (old db).requests.row(id)?.author_id != user.id)
  claim if succeeds {
    db.works.row(id)?.details.maker_ids
        == seen.value.makers.map(it => it.id).filter(it => not seen.value.leaving.has(it))
      and db.works.differs_only_at((old db).works, id)
      and db.requests.row(id) is none
      and db.requests.differs_only_at((old db).requests, id)
      and identical(db.makers, old db.makers)
  }

  work_id = seen.value.work_id
  work = access.work(db, user, work_id, :decide)
  request = requests.still_open(db, work, seen)
  if not access.may_approve_request(user, request) {
    fail calls.forbidden("You made this request, so someone else has to approve it.")
  }

  prove seen.value.makers.map(it => it.id) == work.details.maker_ids
  approved = requests.if_approved(work, request)
  names = dated_names(db, request.leaving)
  note = describe_new_makers(db, work.details.maker_ids, approved.details.maker_ids)
  db.works.put(work_id, approved)
  db.requests.remove(work_id)
  history.record(edit db, edit tx, work_id, work.details.title, :approved_request(names), note)
}

export mutation send_back_request(
  user: User,
  edit db: State,
  edit tx: Tx,
  seen: Seen<OpenedRequest>,
  reason: Reason,
) {
  claim succeeds == (access.may(user, :decide) and is_still_open(old db, seen.value))
  claim if succeeds { is_dropped(old db, db, seen.value.work_id) }

  id = seen.value.work_id
  work = access.work(db, user, id, :decide)
  names = dated_names(db, requests.still_open(db, work, seen).leaving)
  db.requests.remove(id)
  history.record(edit db, edit tx, id, work.details.title, :sent_back_request(names), reason)
}
