// Who may look inside a sealed bid. A claim in main.stet shows that no query or mutation has any
// other way in.
import server/backend { User }
import server/private_rows
import ./state { Envelope, State }

// The caller's own bid, whatever their role.
pub fn own_envelope(db: State, user: User) -> Envelope? {
  sealed = try db.bids.get(user.id)
  sealed.read(private_rows.read_as(user.id)) else panic("a bid is saved under its owner's id")
}
