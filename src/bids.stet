// A member's own sealed bid. No answer or refusal here depends on what anyone else has bid.
import calls { Edit, Seen }
import server/backend { Now, User }
import ../share/terms { Bid }
import ./access
import ./state { Envelope, Round, State }

pub data Position { bid: Bid?, balance: Int, deposit: Int }

export query mine(user: User, db: State) -> Position {
  state.Wallet { balance, deposit } = db.wallet(user.id)
  Position { bid: access.own_envelope(db, user)?.bid, balance, deposit }
}

// How many bids have come, which is all that anyone may know of the others.
export query count(_user: User, db: State) -> Int { db.bids.size() }

// Places a bid or changes it. The Edit keeps a window from replacing a bid that it hasn't shown.
export mutation place(user: User, now: Now, edit db: State, day: Int, change: Edit<Bid?>) -> Bid? {
  allowance = open_round(db, day).allowance
  current = access.own_envelope(db, user)?.bid
  bid = change.over(current) else fail calls.invalid("Fill in your bid.")

  // Saving a bid as it was mustn't lose it its place in a tie.
  if bid == current { return bid }

  if bid.messages > allowance {
    fail calls.invalid("Day {day} has room for only {allowance.with_commas()} messages.")
  }

  balance = db.wallet(user.id).balance
  if bid.pledge() > balance {
    fail calls.invalid(
      "That bid pledges {bid.pledge().with_commas()} credits, and you have {balance.with_commas()}."
    )
  }

  db.bids.put(user.id, access.seal(user, Envelope { bid, placed_at: now }))
  bid
}

export mutation withdraw(user: User, edit db: State, day: Int, seen: Seen<Bid>) {
  _ = open_round(db, day)
  envelope = access.own_envelope(db, user) else return
  seen.check_unchanged(envelope.bid)
  db.bids.remove(user.id)
}

// `day` is the one that the member was shown, so a screen that's behind can't bid in a later round.
fn open_round(db: State, day: Int) -> Round {
  round = db.rounds.get(day) else fail calls.invalid("Bidding for day {day} hasn't opened.")
  if day != db.day or not db.is_bidding() {
    fail calls.invalid("Bidding for day {day} has closed.")
  }

  round
}
