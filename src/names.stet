// Keeps people's names apart, since a name is all that the other members see of them.
import unicode
import server/members { Members }
import ./state { State }

// Two names are the same if their keys are. `unicode.name_key` would also match some look-alikes,
// which the house allows.
fn key(name: Str) -> Text { unicode.fold_full(unicode.words(name).join(" ")) }

// Whether this member, whose name was `was`, now has that of someone else under People. Keeping a
// name doesn't count, since saved data or ADMIN_NAME may have two people sharing it. Nor does a
// withdrawn invitation's, which is only saved for the ledger.
pub fn has_taken_anothers(db: State, accounts: Members, member_id: Str, was: Text?) -> Bool {
  wanted = key(db.names.get(member_id) else return false)
  if was is some(old_name) and key(old_name) == wanted { return false }

  db.names.keys_in(:all).any(id => {
    is_listed = accounts.get(id) is not none
    id != member_id and is_listed and db.names.get(id) is some(name) and key(name) == wanted
  })
}
