// Which uncertain makers hold back the most works, and so are most worth looking up.
import fields
import extra/data_table { Query, ServerPage }
import extra/text_order
import server/backend { Now, User }
import ../share/copyright { holds_back, release_years, status }
import ../share/years { dutch_year }
import ./access
import ./makers { Credit, credit }
import ./rights
import ./state { State }
import ./table_query

// `possibly_free` counts those of the held works that research might show to be free today.
pub data Holdup { maker: Credit, held: Int = 0, possibly_free: Int = 0 }

pub Holdup is fields.Fields

// `most_held` is the largest count on any page, which the bars are scaled to.
pub data Ranking { page: ServerPage<Holdup>, most_held: Int }

export query ranking(user: User, db: State, now: Now, query: Query) -> Ranking {
  var ranked = holdups(db, user, dutch_year(now))
  order = table_query.order(query, "-held")
  sign = if order.is_descending { -1 } else { 1 }
  text_order.sort_by(edit ranked, it => it.maker.name)
  match order.field {
    "possibly_free" => ranked.sort_by(it => (sign * it.possibly_free, sign * it.held))
    else => ranked.sort_by(it => (sign * it.held, sign * it.possibly_free))
  }

  Ranking { page: query.page_of(ranked), most_held: ranked.map(it => it.held).max() else 0 }
}

fn holdups(db: State, user: User, this_year: Int) -> List<Holdup> {
  var by_maker = Map<Text, Holdup>()
  for row in access.works(db, user) {
    credits = row.value().details.maker_ids.map(id => credit(id, rights.credited_maker(db, id)))
    release = release_years(credits.map(maker => maker.death), db.term)
    for maker in credits {
      if not holds_back(maker.death, release, db.term, this_year) { continue }
      edit holdup = by_maker.get_or_insert(maker.id, Holdup { maker })
      holdup.held += 1
      if status(release, this_year) is :uncertain { holdup.possibly_free += 1 }
    }
  }

  by_maker.values()
}
