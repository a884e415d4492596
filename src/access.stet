// Who may look inside a sealed bid. A claim in main.stet shows that no query or mutation has any
// other way in.
import server/backend { Staff, User }
import server/private_rows
import server/store
import ./auction { Entrant }
import ./state { Envelope, State }
import ./turns

// The caller's own bid, whatever their role.
pub fn own_envelope(db: State, user: User) -> Envelope? {
  sealed = try db.bids.get(user.id)
  sealed.read(private_rows.read_as(user.id)) else panic("a bid is saved under its owner's id")
}

// Takes every bid out of its envelope. It's for closing a round, and `State.rules` stops any other
// change that calls it, since that would have removed other people's bids.
pub fn unseal_bids(edit db: State, _postmaster: Staff) -> List<Entrant> {
  claim never panics except [
    store.panic_too_many_rows,
    store.panic_key_has_wrong_type,
    store.panic_missing_row,
  ]
  claim result.size == (old db).bids.size() and result.all_distinct(entrant => entrant.member_id)
  claim every it in result { turns.stood(old db, it.member_id, it.bid, it.placed_at) }
  claim db.bids.size() == 0

  entrants = db.bids.all().to_list().map(((member_id, sealed)) => {
    Envelope { bid, placed_at } = sealed.read(private_rows.read_as(sealed.owner)) else never
    Entrant { member_id, bid, placed_at }
  })

  db.bids.clear()
  entrants
}
