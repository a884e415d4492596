// Carries the standing bids on as a day opens. It opens and seals other members' bids, so the
// claims in main.stet keep it to `reports.enter`. standing_checks.stet checks what it saves.
import server/backend { Tx }
import server/private_rows { Private }
import server/store
import ../share/results { Report }
import ../share/standing { Morning }
import ./access { has_same_rows }
import ./membership
import ./standing_checks
import ./state { Envelope, StandingBid, State }

// Ends each standing bid, or seals its bid for the day that has just opened. It returns nothing and
// can't fail, so the postmaster learns nothing from it.
pub fn carry_on(edit db: State, tx: Tx) fails nothing {
  require db.is_bidding()
  claim never panics except [
    store.panic_too_many_rows,
    store.panic_key_has_wrong_type,
    store.panic_missing_row,
  ]
  claim identical(db, State { ..old db, bids: db.bids, standing: db.standing, endings: db.endings })
  claim every id: Text {
    is_carried(old db, db, id, morning_for(old db, tx, id, (old db).last_reports()))
  }

  // No bid that it seals is for more than the day holds, or than its member can pay.
  claim every id: Text {
    identical(db.bids.row(id), (old db).bids.row(id))
      or (db.bids.row(id) is some(sealed)
        and sealed.read(private_rows.read_as(id)) is some(envelope)
        and envelope.bid.messages <= (db.rounds.row(db.day)?.allowance else 0)
        and envelope.bid.pledge() <= db.wallet(id).balance)
  }

  // These are what `State.rules` asks of it.
  claim if (old db).bids.size() == 0 { standing_checks.carry_on_rightly(old db, db, tx.members) }
  claim every id: Text { standing_checks.is_on_terms(db, id) }
  claim db.bids.has_same_origin((old db).bids)
    and db.standing.has_same_origin((old db).standing)
    and db.endings.has_same_origin((old db).endings)

  (running, reports) = (db.standing.all().to_list(), db.last_reports())
  for at, (id, sealed) in running {
    invariant every it: Text {
      if any i in 0..at { running[i].0 == it } {
        is_carried(old db, db, it, morning_for(old db, tx, it, reports))
      } else {
        has_same_rows(old db, db, it)
      }
    }

    StandingBid { terms, placed_at } = sealed.read(private_rows.read_as(sealed.owner)) else never
    match terms.next(morning_for(db, tx, id, reports)) {
      :carries_on(rest, bid) => {
        db.standing.put(id, Private(id, StandingBid { terms: rest, placed_at }))
        db.bids.put(id, Private(id, Envelope { bid, placed_at }))
      }
      :ends(ending) => {
        db.standing.remove(id)
        db.endings.put(id, Private(id, ending))
      }
    }
  }

  // These steps lead the prover from each member's rows to the rules' own checks.
  prove every id: Text { is_carried(old db, db, id, morning_for(db, tx, id, reports)) }
  prove every id: Text { standing_checks.is_on_terms(db, id) }
  prove identical(reports, db.last_reports())
  prove every id: Text {
    (old db).bids.row(id) is not none
      or (old db).standing.row(id) is none
      or standing_checks.has_stepped(old db, db, id, morning_for(db, tx, id, reports))
  } by {
    if (old db).bids.row(id) is none {
      carried_has_stepped(old db, db, id, morning_for(db, tx, id, reports))
    }
  }
}

fn morning_for(db: State, tx: Tx, id: Str, reports: Map<Text, Report>) -> Morning {
  allowance = db.rounds.get(db.day)?.allowance else panic("a day has just opened")
  is_disabled = membership.has_left(tx.members, id)
  Morning { report: reports.get(id), is_disabled, balance: db.wallet(id).balance, allowance }
}

// A member's rows depend on nobody else's standing bid.
spec fn is_carried(was: State, now: State, id: Str, morning: Morning) -> Bool {
  sealed = was.standing.row(id) else return has_same_rows(was, now, id)
  StandingBid { terms, placed_at } =
    sealed.read(private_rows.read_as(sealed.owner)) else return false
  match terms.next(morning) {
    :carries_on(rest, bid) => identical(
      now.standing.row(id),
      some(Private(id, StandingBid { terms: rest, placed_at })),
    )
      and identical(now.bids.row(id), some(Private(id, Envelope { bid, placed_at })))
      and identical(now.endings.row(id), was.endings.row(id))
    :ends(ending) => now.standing.row(id) is none
      and identical(now.bids.row(id), was.bids.row(id))
      and identical(now.endings.row(id), some(Private(id, ending)))
  }
}

proof fn carried_has_stepped(was: State, now: State, id: Str, morning: Morning) {
  require is_carried(was, now, id, morning) and was.bids.row(id) is none
  claim was.standing.row(id) is none or standing_checks.has_stepped(was, now, id, morning)
}
