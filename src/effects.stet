// What the officer's decision on proposed ranges would do to their makers' works.
import fields
import extra/text_order
import server/backend { Now, User }
import ../share/copyright { Status, release_years, status }
import ../share/years { Death, Span, dutch_year }
import ./access
import ./approval_spec { would_be_free }
import ./collection
import ./collection { WorkRow }
import ./rights
import ./state { State, Work }

// `release` and `status` are what the work would have after an approval.
pub data Effect { work: WorkRow, release: Span, status: Status, status_if_sent_back: Status }

pub Effect is fields.Fields

export query of_proposal(user: User, db: State, now: Now, id: Text) -> List<Effect> {
  (dating, this_year) = (access.maker(db, user, id, :read).dating, dutch_year(now))
  proposal = dating.proposal else return []
  var effects = access.works_by(db, user, id).map(it => {
    work = it.value()
    release = release_if(db, work, id, proposal.death)
    Effect {
      work: collection.row(db, it.key(), work, this_year),
      release,
      status: status(release, this_year),
      status_if_sent_back: status(release_if(db, work, id, dating.approved), this_year),
    }
  })

  text_order.sort_by(edit effects, effect => effect.work.title)
  effects
}

// The work's release years if one of its makers had this range.
fn release_if(db: State, work: Work, maker_id: Str, death: Death) -> Span {
  var deaths = rights.deaths(db, work)
  if work.details.maker_ids.find(maker_id) is some(at) { deaths[at] = death }
  release_years(deaths, db.term)
}

// How many works would become free today if these makers' waiting ranges were all approved.
export query count_freed(user: User, db: State, now: Now, maker_ids: List<Text>) -> Int {
  claim if succeeds {
    result == db.works.entries().count(((_, work)) => {
      would_be_free(db, work, maker_ids, dutch_year(now))
        and not rights.every_term_has_passed(db, work, dutch_year(now))
    })
  }

  access.permit(user, :decide)
  (ticked, this_year) = (Set.of(maker_ids), dutch_year(now))
  var freed = 0
  for it in access.works(db, user) {
    work = it.value()
    if work.details.maker_ids.any(id => ticked.has(id))
        and not rights.is_free(db, work, this_year)
        and is_free_if_approved(db, work, ticked, this_year) {
      freed += 1
    }
  }

  freed
}

fn is_free_if_approved(db: State, work: Work, ticked: Set<Text>, this_year: Int) -> Bool {
  claim every ids: List<Text> {
    if (every id: Text { ids.has(id) == ticked.has(id) }) {
      result == would_be_free(db, work, ids, this_year)
    }
  }

  deaths = work.details.maker_ids.map(id => {
    dating = rights.credited_maker(db, id).dating
    if ticked.has(id) { dating.with_approval().possible() } else { dating.possible() }
  })

  status(release_years(deaths, db.term), this_year) is :free
}
