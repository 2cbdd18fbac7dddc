// What the officer's decision on proposed ranges would do to their makers' works.
import fields
import extra/data_table { Query, ServerPage }
import extra/text_order
import server/backend { Now, User }
import ../share/copyright { Status, release_years, status }
import ../share/years { Death, Span, dutch_year }
import ./access
import ./approval_spec { would_be_free }
import ./collection
import ./collection { WorkRow }
import ./rights
import ./state { State, Work }
import ./table_query

// `release` and `status` are what the work would have after an approval.
pub data Effect { work: WorkRow, release: Span, status: Status, status_if_sent_back: Status }

pub Effect is fields.Fields

// One page of a maker's works, and how many on any page would become free by each decision.
pub data Effects { page: ServerPage<Effect>, freed_if_approved: Int, freed_if_sent_back: Int }

export query of_proposal(
  user: User,
  db: State,
  now: Now,
  id: Text,
  query: Query = Query {},
) -> Effects {
  var effects = all_effects(db, user, id, dutch_year(now))
  order = table_query.order(query, "work.title")
  text_order.sort_by(edit effects, effect => effect.work.title)
  if order.field == "status" {
    effects.sort_by(it => if order.is_descending { -Int(it.status) } else { Int(it.status) })
  } else if order.is_descending {
    effects.reverse()
  }

  Effects {
    page: query.page_of(effects),
    freed_if_approved: effects.count(it => it.work.status is not :free and it.status is :free),
    freed_if_sent_back: effects.count(
      it => it.work.status is not :free and it.status_if_sent_back is :free
    ),
  }
}

fn all_effects(db: State, user: User, id: Str, this_year: Int) -> List<Effect> {
  dating = access.maker(db, user, id, :read).dating
  proposal = dating.proposal else return []
  access.works_by(db, user, id).map(it => {
    work = it.value()
    release = release_if(db, work, id, proposal.death)
    Effect {
      work: collection.row(db, it.key(), work, this_year),
      release,
      status: status(release, this_year),
      status_if_sent_back: status(release_if(db, work, id, dating.approved), this_year),
    }
  })
}

// The work's release years if one of its makers had this range.
fn release_if(db: State, work: Work, maker_id: Str, death: Death) -> Span {
  var deaths = rights.deaths(db, work)
  if work.details.maker_ids.find(maker_id) is some(at) { deaths[at] = death }
  release_years(deaths, db.term)
}

// How many works would become free today if these makers' waiting ranges were all approved.
export query count_freed(user: User, db: State, now: Now, maker_ids: List<Text>) -> Int {
  claim if succeeds {
    result == db.works.entries().count(((_, work)) => {
      would_be_free(db, work, maker_ids, dutch_year(now))
        and not rights.every_term_has_passed(db, work, dutch_year(now))
    })
  }

  access.permit(user, :decide)
  (ticked, this_year) = (Set.of(maker_ids), dutch_year(now))
  var freed = 0
  for at, id in access.work_ids(db, user) {
    invariant freed == db.works.entries()[..at].count(((_, work)) => {
      would_be_free(db, work, maker_ids, this_year)
        and not rights.every_term_has_passed(db, work, this_year)
    })

    work = access.work(db, user, id, :read)
    if work.details.maker_ids.any(it => ticked.has(it))
        and not rights.is_free(db, work, this_year)
        and is_free_if_approved(db, work, ticked, this_year) {
      freed += 1
    }
  }

  freed
}

fn is_free_if_approved(db: State, work: Work, ticked: Set<Text>, this_year: Int) -> Bool {
  claim every ids: List<Text> {
    if (every id: Text { ids.has(id) == ticked.has(id) }) {
      result == would_be_free(db, work, ids, this_year)
    }
  }

  deaths = work.details.maker_ids.map(id => {
    dating = rights.credited_maker(db, id).dating
    if ticked.has(id) { dating.with_approval().possible() } else { dating.possible() }
  })

  status(release_years(deaths, db.term), this_year) is :free
}
