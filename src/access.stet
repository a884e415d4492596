// Who may seal a bid, or look inside one. The claims in main.stet show that no query or mutation
// has any other way.
import server/backend { Staff, Tx, User }
import server/private_rows { Private }
import server/store
import ../share/results { Report }
import ../share/standing { Ending, Morning, Standing }
import ../share/terms { Volume }
import ./auction { Entrant }
import ./state { Envelope, StandingBid, State }
import ./turns

pub fn own_envelope(db: State, user: User) -> Envelope? { own(user, try db.bids.get(user.id)) }

pub fn own_standing(db: State, user: User) -> Standing? {
  own(user, try db.standing.get(user.id)).terms
}

pub fn own_ending(db: State, user: User) -> Ending? { own(user, try db.endings.get(user.id)) }

// Opens a row that's the caller's own. Their role makes no difference.
pub fn own<T: Copy + Owned>(user: User, sealed: Private<T>) -> T {
  claim sealed.owner == user.id

  sealed.read(private_rows.read_as(user.id)) else panic("a bid is saved under its owner's id")
}

// `==` compares owners too, so what this makes can't be used to test a guess at anyone else's bid.
pub fn seal<T>(user: User, take row: T) -> Private<T> {
  claim result.owner == user.id

  Private(user.id, row)
}

// Takes every bid out of its envelope. It's for closing a round, and `State.rules` stops any other
// change that calls it, since that would have removed other people's bids.
pub fn unseal_bids(edit db: State, _postmaster: Staff) -> List<Entrant> {
  claim never panics except [
    store.panic_too_many_rows,
    store.panic_key_has_wrong_type,
    store.panic_missing_row,
  ]
  claim result.size == (old db).bids.size() and result.all_distinct(entrant => entrant.member_id)
  claim every it in result { turns.stood(old db, it.member_id, it.bid, it.placed_at) }
  claim db.bids.size() == 0

  entrants = db.bids.all().to_list().map(((member_id, sealed)) => {
    Envelope { bid, placed_at } = sealed.read(private_rows.read_as(sealed.owner)) else never
    Entrant { member_id, bid, placed_at }
  })

  db.bids.clear()
  entrants
}

// Ends each standing bid, or seals its bid for the day that has just opened with this allowance.
// It returns nothing and can't fail, so the postmaster learns nothing from it.
pub fn carry_on(edit db: State, tx: Tx, reports: Map<Text, Report>, allowance: Volume)
    fails nothing {
  for (id, sealed) in db.standing.all().to_list() {
    StandingBid { terms, placed_at } = sealed.read(private_rows.read_as(sealed.owner)) else never
    morning = Morning {
      report: reports.get(id),
      is_disabled: tx.members.get(id)?.disabled != false,
      balance: db.wallet(id).balance,
      allowance,
    }

    match terms.next(morning) {
      :carries_on(rest, bid) => {
        db.standing.put(id, Private(id, StandingBid { terms: rest, placed_at }))
        db.bids.put(id, Private(id, Envelope { bid, placed_at }))
      }
      :ends(ending) => {
        db.standing.remove(id)
        db.endings.put(id, Private(id, ending))
      }
    }
  }
}
