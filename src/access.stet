// Who may seal a bid, or look inside one. The claims in main.stet show that no query or mutation
// has any other way.
import server/backend { Staff, Tx, User }
import server/private_rows { Private }
import server/store
import ../share/results { Report }
import ../share/standing { Ending, Morning, Standing }
import ./auction { Entrant }
import ./round_checks
import ./standing_checks
import ./state { Envelope, StandingBid, State }

pub fn own_envelope(db: State, user: User) -> Envelope? { own(user, try db.bids.get(user.id)) }

pub fn own_standing(db: State, user: User) -> Standing? {
  own(user, try db.standing.get(user.id)).terms
}

pub fn own_ending(db: State, user: User) -> Ending? { own(user, try db.endings.get(user.id)) }

// Opens a row that's the caller's own. Their role makes no difference.
pub fn own<T: Copy + Owned>(user: User, sealed: Private<T>) -> T {
  claim sealed.owner == user.id

  sealed.read(private_rows.read_as(user.id)) else panic("a bid is saved under its owner's id")
}

// Opens a member's standing bid for a mail to their own address.
pub fn standing_for_mail(db: State, reader_id: Str) -> Standing? {
  sealed = try db.standing.get(reader_id)
  copy sealed.read(private_rows.read_as(reader_id))?.terms
}

// `==` compares owners too, so what this makes can't be used to test a guess at anyone else's bid.
pub fn seal<T>(user: User, take row: T) -> Private<T> {
  claim result.owner == user.id

  Private(user.id, row)
}

// Takes every bid out of its envelope. It's for closing a round, and `State.rules` stops any other
// change that calls it, since that would have removed other people's bids.
pub fn unseal_bids(edit db: State, _postmaster: Staff) -> List<Entrant> {
  claim never panics except [
    store.panic_too_many_rows,
    store.panic_key_has_wrong_type,
    store.panic_missing_row,
  ]
  claim result.size == (old db).bids.size() and result.all_distinct(entrant => entrant.member_id)
  claim every it in result {
    round_checks.stood(old db, it.member_id, it.bid, it.placed_at)
  }

  claim db.bids.size() == 0

  entrants = db.bids.all().to_list().map(((member_id, sealed)) => {
    Envelope { bid, placed_at } = sealed.read(private_rows.read_as(sealed.owner)) else never
    Entrant { member_id, bid, placed_at }
  })

  db.bids.clear()
  entrants
}

// Ends each standing bid, or seals its bid for the day that has just opened. It returns nothing and
// can't fail, so the postmaster learns nothing from it.
pub fn carry_on(edit db: State, tx: Tx) fails nothing {
  require db.is_bidding()
  claim never panics except [
    store.panic_too_many_rows,
    store.panic_key_has_wrong_type,
    store.panic_missing_row,
  ]
  claim identical(db, State { ..old db, bids: db.bids, standing: db.standing, endings: db.endings })
  claim every id: Text {
    is_carried(old db, db, id, morning_for(old db, tx, id, (old db).last_reports()))
  }

  // No bid that it seals is for more than the day holds, or than its member can pay.
  claim every id: Text {
    identical(db.bids.row(id), (old db).bids.row(id))
      or (db.bids.row(id) is some(sealed)
        and sealed.read(private_rows.read_as(id)) is some(envelope)
        and envelope.bid.messages <= (db.rounds.row(db.day)?.allowance else 0)
        and envelope.bid.pledge() <= db.wallet(id).balance)
  }

  // These are what `State.rules` asks of it.
  claim if (old db).bids.size() == 0 { standing_checks.carry_on_rightly(old db, db, tx.members) }
  claim every id: Text { standing_checks.is_on_terms(db, id) }
  claim db.bids.has_same_origin((old db).bids)
    and db.standing.has_same_origin((old db).standing)
    and db.endings.has_same_origin((old db).endings)

  (running, reports) = (db.standing.all().to_list(), db.last_reports())
  for at, (id, sealed) in running {
    invariant every it: Text {
      if any i in 0..at { running[i].0 == it } {
        is_carried(old db, db, it, morning_for(old db, tx, it, reports))
      } else {
        has_same_rows(old db, db, it)
      }
    }

    StandingBid { terms, placed_at } = sealed.read(private_rows.read_as(sealed.owner)) else never
    match terms.next(morning_for(db, tx, id, reports)) {
      :carries_on(rest, bid) => {
        db.standing.put(id, Private(id, StandingBid { terms: rest, placed_at }))
        db.bids.put(id, Private(id, Envelope { bid, placed_at }))
      }
      :ends(ending) => {
        db.standing.remove(id)
        db.endings.put(id, Private(id, ending))
      }
    }
  }

  // These steps lead the prover from each member's rows to the rules' own checks.
  prove every id: Text { is_carried(old db, db, id, morning_for(db, tx, id, reports)) }
  prove every id: Text { standing_checks.is_on_terms(db, id) }
  prove identical(reports, db.last_reports())
  prove every id: Text {
    (old db).bids.row(id) is not none
      or (old db).standing.row(id) is none
      or standing_checks.has_stepped(old db, db, id, morning_for(db, tx, id, reports))
  } by {
    if (old db).bids.row(id) is none {
      carried_has_stepped(old db, db, id, morning_for(db, tx, id, reports))
    }
  }
}

fn morning_for(db: State, tx: Tx, id: Str, reports: Map<Text, Report>) -> Morning {
  allowance = db.rounds.get(db.day)?.allowance else panic("a day has just opened")
  is_disabled = tx.members.get(id)?.disabled != false
  Morning { report: reports.get(id), is_disabled, balance: db.wallet(id).balance, allowance }
}

// A member's rows depend on nobody else's standing bid.
spec fn is_carried(was: State, now: State, id: Str, morning: Morning) -> Bool {
  sealed = was.standing.row(id) else return has_same_rows(was, now, id)
  StandingBid { terms, placed_at } =
    sealed.read(private_rows.read_as(sealed.owner)) else return false
  match terms.next(morning) {
    :carries_on(rest, bid) => identical(
      now.standing.row(id),
      some(Private(id, StandingBid { terms: rest, placed_at })),
    )
      and identical(now.bids.row(id), some(Private(id, Envelope { bid, placed_at })))
      and identical(now.endings.row(id), was.endings.row(id))
    :ends(ending) => now.standing.row(id) is none
      and identical(now.bids.row(id), was.bids.row(id))
      and identical(now.endings.row(id), some(Private(id, ending)))
  }
}

pub spec fn has_same_rows(one: State, other: State, id: Str) -> Bool {
  identical(one.bids.row(id), other.bids.row(id))
    and identical(one.standing.row(id), other.standing.row(id))
    and identical(one.endings.row(id), other.endings.row(id))
}

proof fn carried_has_stepped(was: State, now: State, id: Str, morning: Morning) {
  require is_carried(was, now, id, morning) and was.bids.row(id) is none
  claim was.standing.row(id) is none or standing_checks.has_stepped(was, now, id, morning)
}
