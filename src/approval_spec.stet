// What approving ranges has to do, written from the saved rows. Only claims use this.
import server/backend { User }
import ../share/years { Span }
import ./makers { Profile, is_as_opened }
import ./rights
import ./state { State, Work }

// Whether someone else's range is waiting, just as it was ticked.
pub spec fn is_approvable(db: State, user: User, opened: Profile) -> Bool {
  is_as_opened(db, opened)
    and opened.proposed is not none
    and db.makers.row(opened.id)?.dating.proposal?.author_id != user.id
}

spec fn entry_count(db: State, id: Text) -> Int { db.history.count_in(:under(id)) }

// Whether the maker's waiting years are now their approved ones, with one new entry in their
// history.
spec fn is_approved(before: State, after: State, id: Text) -> Bool {
  before.makers.row(id) is some(was)
    and after.makers.row(id) is some(now)
    and was.dating.proposal?.death == now.dating.approved
    and now.dating.proposal is none
    and now.dating.revision == was.dating.revision + 1
    and now.details == was.details
    and entry_count(after, id) == entry_count(before, id) + 1
}

// Whether these makers' ranges have been approved, and the rest of the catalog is as it was.
pub spec fn are_approved(before: State, after: State, ids: [Text]) -> Bool {
  identical(after.works, before.works)
    and identical(after.requests, before.requests)
    and after.term == before.term
    and every id: Text {
      if ids.has(id) {
        is_approved(before, after, id)
      } else {
        identical(after.makers.row(id), before.makers.row(id))
          and entry_count(after, id) == entry_count(before, id)
      }
    }
}

// Whether every maker's term has passed, if for these makers only a waiting range counts.
pub spec fn would_be_free(db: State, work: Work, ids: [Text], this_year: Int) -> Bool {
  every id in work.details.maker_ids {
    latest = if ids.has(id) and db.makers.row(id)?.dating.proposal is some(waiting) {
      waiting.death.latest
    } else {
      rights.latest_death(db, id)
    }

    latest is some(died) and this_year > died + db.term
  }
}

// ## What follows from that

// `steps` has the catalog at the start, and then after each single approval.
proof fn single_approvals_add_up(steps: [State], ids: [Text]) {
  require steps.size == ids.size + 1
  require every i in 0..ids.size { are_approved(steps[i], steps[i + 1], [ids[i]]) }
  claim are_approved(steps[0], steps[ids.size], ids)

  if ids.size > 0 {
    single_approvals_add_up(steps[..ids.size], ids[..ids.size - 1])
  }
}

// In whichever order they're approved one by one, each work ends up with the same release years.
pub proof fn together_is_as_one_by_one(
  together: State,
  ticked: [Text],
  steps: [State],
  in_turn: [Text],
  work: Work,
  release: Span,
) {
  require steps.size == in_turn.size + 1 and every id: Text { ticked.has(id) == in_turn.has(id) }
  require every i in 0..in_turn.size { are_approved(steps[i], steps[i + 1], [in_turn[i]]) }
  require are_approved(steps[0], together, ticked)
  claim rights.are_release_years(release, together, work)
    == rights.are_release_years(release, steps[in_turn.size], work)

  single_approvals_add_up(steps, in_turn)
}

// The works that the confirmation goes by are those that are free once she has confirmed.
pub proof fn the_forecast_comes_true(
  before: State,
  after: State,
  ids: [Text],
  work: Work,
  this_year: Int,
) {
  require are_approved(before, after, ids)
  claim would_be_free(before, work, ids, this_year)
    == rights.every_term_has_passed(after, work, this_year)
}
