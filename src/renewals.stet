// Checks what a change does with standing bids. It looks inside them, so the claims in main.stet
// keep it to `State.rules`.
import server/private_rows { Private }
import ./state { Envelope, State }

// Whenever a standing bid or its day's bid is saved, that bid is the one that its terms call for.
// So it can't be withdrawn and leave the standing bid running.
pub fn bids_are_on_terms(before: State, after: State) -> Bool {
  not after.is_bidding()
    or (after.bids.all_changes(before.bids, (id, _, _) => is_on_terms(after, id))
      and after.standing.all_changes(before.standing, (id, _, _) => is_on_terms(after, id)))
}

fn is_on_terms(db: State, member_id: Str) -> Bool {
  standing = opened(db.standing.get(member_id)) else return true
  round = db.rounds.get(db.day) else return false
  bid = standing.terms.bid_for(round.allowance, db.wallet(member_id).balance) else return false
  opened(db.bids.get(member_id)) == Envelope { bid, placed_at: standing.placed_at }
}

fn opened<T: Copy + Owned>(row: Private<T>?) -> T? {
  sealed = try row
  copy sealed.read(private_rows.read_as(sealed.owner))
}
