// The people who made the works.
import fields
import text_search
import extra/data_table { Query, ServerPage }
import extra/text_order
import server/backend { Tx, User }
import ./access
import ./state { Maker, State }

pub type MakerDetails = state.MakerDetails

pub data MakerRow { key id: Text, name: Text, about: Text }

pub MakerRow is fields.Fields

export query list(user: User, db: State, query: Query) -> ServerPage<MakerRow> {
  words = query.search_words()
  var rows = List<MakerRow>()
  for id, maker in access.makers(db, user) {
    if words.all(word => text_search.contains(maker.details.name, word)) {
      rows.push(MakerRow { id, name: maker.details.name, about: maker.details.about })
    }
  }

  text_order.sort_by(edit rows, row => row.name)
  if query.order("name").is_descending { rows.reverse() }
  query.page_of(rows)
}

export mutation add(user: User, edit db: State, edit tx: Tx, details: MakerDetails) -> Text {
  access.permit(user, :catalog)
  id = tx.new_id()
  db.makers.insert(id, Maker { details })
  id
}
