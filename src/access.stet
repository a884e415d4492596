// The ways to seal a member's own bid, and to look inside one. The claims in main.stet show that a
// query or a mutation has no other, apart from carrying standing bids on (renewals.stet).
import server/backend { Staff, User }
import server/private_rows { Private }
import server/store
import ../share/standing { Ending, Standing }
import ./auction { Entrant }
import ./round_checks
import ./state { Envelope, State }

pub fn own_envelope(db: State, user: User) -> Envelope? { own(user, try db.bids.get(user.id)) }

pub fn own_standing(db: State, user: User) -> Standing? {
  own(user, try db.standing.get(user.id)).terms
}

pub fn own_ending(db: State, user: User) -> Ending? { own(user, try db.endings.get(user.id)) }

// Opens a row that's the caller's own. Their role makes no difference.
pub fn own<T: Copy + Owned>(user: User, sealed: Private<T>) -> T {
  claim sealed.owner == user.id

  sealed.read(private_rows.read_as(user.id)) else panic("a bid is saved under its owner's id")
}

// Opens a member's standing bid for a mail to their own address.
pub fn standing_for_mail(db: State, reader_id: Str) -> Standing? {
  sealed = try db.standing.get(reader_id)
  copy sealed.read(private_rows.read_as(reader_id))?.terms
}

// `==` compares owners too, so what this makes can't be used to test a guess at anyone else's bid.
pub fn seal<T>(user: User, take row: T) -> Private<T> {
  claim result.owner == user.id

  Private(user.id, row)
}

// Takes every bid out of its envelope. It's for closing a round, and `State.rules` stops any other
// change that calls it, since that would have removed other people's bids.
pub fn unseal_bids(edit db: State, _postmaster: Staff) -> List<Entrant> {
  claim never panics except [
    store.panic_too_many_rows,
    store.panic_key_has_wrong_type,
    store.panic_missing_row,
  ]
  claim result.size == (old db).bids.size() and result.all_distinct(entrant => entrant.member_id)
  claim every it in result {
    round_checks.stood(old db, it.member_id, it.bid, it.placed_at)
  }

  claim db.bids.size() == 0

  entrants = db.bids.all().to_list().map(((member_id, sealed)) => {
    Envelope { bid, placed_at } = sealed.read(private_rows.read_as(sealed.owner)) else never
    Entrant { member_id, bid, placed_at }
  })

  db.bids.clear()
  entrants
}

// Whether this member's sealed rows are the same in both states.
pub spec fn has_same_rows(one: State, other: State, id: Str) -> Bool {
  identical(one.bids.row(id), other.bids.row(id))
    and identical(one.standing.row(id), other.standing.row(id))
    and identical(one.endings.row(id), other.endings.row(id))
}
