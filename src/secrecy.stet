// A proof that the auction's queries don't give away a sealed bid. Nothing calls this code.
import server/backend { User }
import server/private_rows { Private }
import ./bids
import ./days
import ./ramp
import ./state { Envelope, State }

data Replies {
  position: bids.Position,
  bid_count: Int,
  current: days.Day?,
  record: days.Day,
  so_far: ramp.Ramp,
}

fn replies_to(user: User, db: State, day: Int) -> Replies {
  Replies {
    position: bids.mine(user, db),
    bid_count: bids.count(user, db),
    current: days.current(user, db),
    record: days.one(user, db, day),
    so_far: ramp.so_far(user, db),
  }
}

// A refusal could give a secret away too, so those are compared as well.
type Answer<T, E> = replied(T) | refused(E)

fn answer<T, E>(ask: fn() -> T fails E) -> Answer<T, E> {
  :replied(ask() catch refusal { return :refused(refusal) })
}

// Swapping someone's bid for any other makes no difference to what anyone else is sent, whatever
// their role.
pub fn sealed_bid_changes_no_reply(
  edit db: State,
  viewer: User,
  day: Int,
  bidder_id: Str,
  other: Envelope,
) -> ProofOnly<Bool> fails nothing {
  claim result

  if viewer.id == bidder_id or not db.bids.has(bidder_id) { return proof_only(true) }

  before = answer(() => replies_to(viewer, db, day))
  db.bids.put(bidder_id, Private(bidder_id, other))
  after = answer(() => replies_to(viewer, db, day))
  proof_only(identical(before, after))
}
