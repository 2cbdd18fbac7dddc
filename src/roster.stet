// All the makers, to search, filter and sort, or to choose a work's makers from.
import fields
import unicode
import extra/data_table { Query, ServerPage }
import extra/text_order
import server/backend { User }
import ../share/years { Span }
import ./access
import ./dating { Dating }
import ./makers { Credit, credit }
import ./search
import ./state { Maker, State }
import ./table_query

pub table Standing | title: Str {
  waiting          | "Waiting for approval"
  sent_back        | "Sent back"
  undated          | "No range yet"
  approved         | "Approved"
}

pub Standing is fields.Fields

fn standing(dating: Dating) -> Standing {
  if dating.proposal is not none { return :waiting }
  if dating.was_sent_back { return :sent_back }
  if dating.approved == Span {} { :undated } else { :approved }
}

pub data MakerRow {
  key id: Text,
  name: Text,
  about: Text,
  death: Span,
  works: Int,
  standing: Standing,
}

pub MakerRow is fields.Fields

fn row(db: State, id: Str, maker: Maker) -> MakerRow {
  MakerRow {
    id,
    name: maker.details.name,
    about: maker.details.about,
    death: maker.dating.approved,
    works: db.works.count_by(it => it.maker, id),
    standing: standing(maker.dating),
  }
}

export query list(user: User, db: State, query: Query) -> ServerPage<MakerRow> {
  standings = table_query.ticked(query, "standing")
  var found = access.makers(db, user).map(it => row(db, it.key(), it.value()))
  found.retain(maker => standings.is_empty() or standings.has(maker.standing.name))
  found.retain(maker => search.matches("{maker.name} {maker.about}", query.search))

  order = table_query.order(query, "name")
  text_order.sort_by(edit found, maker => maker.name)
  match order.field {
    "death" => found.sort_by(maker => maker.death.sort_key())
    "works" => found.sort_by(maker => maker.works)
    "standing" => found.sort_by(maker => Int(maker.standing))
    else => {}
  }

  if order.is_descending { found.reverse() }
  query.page_of(found)
}

// Every maker who has the name that's being typed, and then the first few others who match it.
export query suggest(user: User, db: State, typed: Text) -> List<Credit> {
  // However many others match, typing a maker's name brings them up.
  claim succeeds and every id: Text {
    if db.makers.row(id) is some(maker)
        and unicode.name_key(maker.details.name) == unicode.name_key(typed) {
      any offered in result { offered.id == id }
    }
  }

  all = access.makers(db, user).to_list().map(((id, maker)) => credit(id, maker))
  name = unicode.name_key(typed)
  named = all.filter(maker => unicode.name_key(maker.name) == name)
  others = all.filter(maker => {
    unicode.name_key(maker.name) != name and search.matches("{maker.name} {maker.about}", typed)
  })

  best_first(named, typed) + best_first(others, typed)[..min(others.size, 20)]
}

// A match in the name comes before one that needs the description.
fn best_first(take makers: List<Credit>, typed: Str) -> List<Credit> {
  claim is_permutation(result, old makers)

  makers.sort_by(it => {
    (
      not search.matches(it.name, typed),
      text_order.sort_key(it.name),
      text_order.sort_key(it.about),
    )
  })

  makers
}

// Gives each maker once, and leaves out any who has been removed since they were chosen.
export query credits(user: User, db: State, ids: List<Text>) -> List<Credit> {
  var found = List<Credit>()
  for id in Set.of(ids) {
    if db.makers.has(id) { found.push(credit(id, access.maker(db, user, id, :read))) }
  }

  found
}
