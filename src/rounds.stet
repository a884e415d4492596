// What the postmaster does to move the warm-up along.
import calls { Edit }
import server/backend { Staff, Tx }
import server/store
import ../share/terms { Price, Volume, cost, deposit_for }
import ./access
import ./auction
import ./auction { Award, Entrant }
import ./ledger
import ./record_checks
import ./round_checks
import ./state { Auction, Round, State }
import ./winner_mail

export mutation start(_: Staff, edit db: State, allowance: Volume, goal: Volume) {
  if db.day > 0 { fail calls.invalid("The warm-up has already started.") }
  if goal < allowance {
    fail calls.invalid("The goal can't be below the first allowance.", field: "goal")
  }

  db.goal = goal
  open_next_round(edit db, allowance)
}

// It's inline so that progress.stet can prove that entering results never panics.
pub inline fn open_next_round(edit db: State, allowance: Volume) {
  db.day += 1
  db.rounds.insert(db.day, Round { allowance })
}

export mutation set_goal(_: Staff, edit db: State, goal: Edit<Volume>) -> Volume {
  round = db.rounds.get(db.day) else fail calls.invalid("The warm-up hasn't started yet.")
  db.goal = goal.over(db.goal)
  if db.goal < round.allowance {
    fail calls.invalid(
      "The goal can't be below the current allowance of {round.allowance.with_commas()}."
    )
  }

  db.goal
}

// Opens the bids, and charges and mails the winners. `day` is the one that the postmaster was
// shown, so a screen that's behind can't close a later round.
export mutation close(postmaster: Staff, edit db: State, edit tx: Tx, day: Int) {
  var round = round_on(db, day)
  if day != db.day or round.auction is not none {
    fail calls.invalid("Day {day} has already been closed.")
  }

  if db.bids.size() == 0 {
    fail calls.invalid("Nobody has bid yet, so there's nothing to close.")
  }

  decided = open_bids(edit db, postmaster, tx.now, round.allowance)
  spec (awards, dues) = (decided.awards, round_checks.charges(decided.awards, decided.price))
  spec unsealed = db
  charge(edit db, tx, day, decided.awards, decided.price)
  prove round_checks.touches_only(unsealed, db, day, awards, dues)
  winner_mail.announce(edit tx, day, decided.awards, postmaster.id)
  round.auction = decided
  db.rounds.put(day, round)

  // These steps lead the prover to the rule that the credits moved as the record shows.
  prove round_checks.touches_only(old db, db, day, awards, dues)
  prove every i, due in dues {
    db.wallet(awards[i].member_id).balance
      == (old db).wallet(awards[i].member_id).balance + due.gain()
  }

  prove (old db).is_bidding() and record_checks.are_orderly(awards)
  prove db.wallets.has_same_origin((old db).wallets) and db.ledger.has_same_origin((old db).ledger)
  prove if round_checks.credits_follow_record(old db, db) returns follows { follows }
}

// This and `ledger.move` are inline so that progress.stet can prove that closing never panics.
inline fn charge(edit db: State, tx: Tx, day: Int, awards: [Award], price: Price) {
  for at, award in awards {
    invariant if record_checks.are_orderly(awards) {
      every i, it in awards {
        spec was = (old db).wallet(it.member_id)
        spec won = if i < at { it.messages } else { 0 }
        db.wallet(it.member_id).balance == was.balance - cost(won, price) - deposit_for(won)
          and db.wallet(it.member_id).deposit == was.deposit + deposit_for(won)
      }
    }

    invariant if (old db).has_whole_books() { db.has_whole_books() }
    invariant round_checks.touches_only(
      old db,
      db,
      day,
      awards,
      round_checks.charges(awards, price),
    )

    ledger.move(edit db, tx, award.member_id, :payment, cost(award.messages, price), day)
    ledger.move(edit db, tx, award.member_id, :hold, deposit_for(award.messages), day)
  }
}

spec fn can_all_pay(db: State, awards: [Award], price: Price) -> Bool {
  db.has_whole_books() and record_checks.are_orderly(awards) and every it in awards {
    cost(it.messages, price) + deposit_for(it.messages) <= db.wallet(it.member_id).balance
  }
}

// Takes the bids out of their envelopes, and shares the allowance among them.
fn open_bids(edit db: State, postmaster: Staff, now: Moment, allowance: Volume) -> Auction {
  claim never panics except [
    store.panic_too_many_rows,
    store.panic_key_has_wrong_type,
    store.panic_missing_row,
  ]
  claim db.bids.size() == 0 and result.awards.size == (old db).bids.size()
  claim every it in result.awards {
    round_checks.stood(old db, it.member_id, it.bid, it.placed_at)
  }

  claim record_checks.are_orderly(result.awards) and result.awarded() <= allowance
  claim result.awards.is_empty() or record_checks.is_fair(result, allowance)
  claim if (old db).is_valid() { can_all_pay(db, result.awards, result.price) }

  decide(now, allowance, access.unseal_bids(edit db, postmaster))
}

fn decide(now: Moment, allowance: Volume, entrants: [Entrant]) -> Auction {
  claim never panics
  claim if entrants.size > 0 { record_checks.is_fair(result, allowance) }
  claim if entrants.all_distinct(it => it.member_id) { record_checks.are_orderly(result.awards) }
  claim every it in result.awards {
    cost(it.messages, result.price) + deposit_for(it.messages) <= it.bid.pledge()
  }

  claim result.awards.size == entrants.size
  claim every it in result.awards {
    entrants.has(Entrant { member_id: it.member_id, bid: it.bid, placed_at: it.placed_at })
  }

  claim result.awards.sum(award => award.messages) <= allowance

  awards = auction.allocate(allowance, entrants)
  Auction { closed_at: now, price: auction.clearing_price(awards), awards }
}

pub fn round_on(db: State, day: Int) -> Round {
  db.rounds.get(day) else fail calls.invalid("The warm-up has no day {day} yet.")
}
