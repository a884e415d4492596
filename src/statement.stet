// The ledger, as every member may read it.
import fields
import text_search
import extra/data_table { Query, ServerPage }
import server/backend { User }
import ../share/movements { Movement }
import ./account
import ./state { State }

pub data Line {
  key number: Int,
  at: Moment,
  member: Text,
  movement: Movement,
  amount: Size,
  day: Int?,
}

pub Line is fields.Fields

// Gives the newest lines first. The search looks at the member's name and at what happened.
export query lines(_user: User, db: State, query: Query) -> ServerPage<Line> {
  words = query.search_words()
  var found = List<Line>()
  for row in db.ledger.all().reversed() {
    state.Entry { at, member_id, movement, amount, day } = row.value()
    member = account.name_of(db, member_id)
    if words.all(word => text_search.contains("{member} {movement.label}", word)) {
      found.push(Line { number: row.key(), at, member, movement, amount, day })
    }
  }

  query.page_of(found)
}
