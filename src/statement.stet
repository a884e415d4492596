// The ledger, as every member may read it.
import fields
import text_search
import extra/data_table { Query, ServerPage }
import server/backend { User }
import ../share/movements { Movement }
import ./account
import ./state { State }

pub data Line {
  key number: Int,
  at: Moment,
  member: Text,
  movement: Movement,
  amount: Size,
  day: Int?,
}

pub Line is fields.Fields

// Gives the newest lines first. The search looks at the member's name and at what happened.
export query lines(_user: User, db: State, query: Query) -> ServerPage<Line> {
  // A search can be as long as a request, so it's read once, and tried once for each kind of line.
  // `query.search_words` would take time that grows as the square of the number of words.
  search = text_search.fold(query.search)
  words = Set.of(search.words().list())
  var found = List<Line>(), is_wanted = Map<Text, Bool>()
  for row in db.ledger.all().reversed() {
    state.Entry { at, member_id, movement, amount, day } = row.value()
    member = account.name_of(db, member_id)
    text = "{member} {movement.label}"
    if not is_wanted.has(text) { is_wanted[text] = has_every_word(text, words) }
    if is_wanted[text] {
      found.push(Line { number: row.key(), at, member, movement, amount, day })
    }
  }

  query.page_of(found)
}

// The words are already folded.
fn has_every_word(text: Str, words: Set<Str>) -> Bool {
  folded = text_search.fold(text)
  words.all(word => folded.contains(word))
}
