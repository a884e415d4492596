// A member's own sealed bid. No answer or refusal here depends on what anyone else has bid.
import calls { Edit, Seen }
import server/backend { Now, User }
import ../share/orders
import ../share/orders { Order }
import ../share/standing { Ending, Standing }
import ../share/terms { Bid, Credits, Volume }
import ./access
import ./state { Envelope, Round, StandingBid, State }

// `bid` is the one that's sealed for the day, even if `standing` made it.
pub data Position {
  bid: Bid?,
  standing: Standing?,
  ending: Ending?,
  balance: Credits,
  deposit: Int,
}

export query mine(user: User, db: State) -> Position {
  state.Wallet { balance, deposit } = db.wallet(user.id)
  Position {
    bid: access.own_envelope(db, user)?.bid,
    standing: access.own_standing(db, user),
    ending: access.own_ending(db, user),
    balance,
    deposit,
  }
}

// How many bids have come, which is all that anyone may know of the others.
export query count(_user: User, db: State) -> Int { db.bids.size() }

// Places a bid or changes it. The Edit keeps a window from replacing a bid that it hasn't shown.
export mutation place(
  user: User,
  now: Now,
  edit db: State,
  day: Int,
  change: Edit<Order?>,
) -> Order? {
  allowance = open_round(db, day).allowance
  Position { bid: current, standing: current_standing, balance, .. } = mine(user, db)
  order = change.over(current.map(it => orders.from_bid(it, current_standing)))
    else fail calls.invalid("Fill in your bid.")
  (bid, standing) = (bid_from(order, allowance, balance), order.as_standing())

  // Saving a bid as it was mustn't lose it its place in a tie.
  if bid == current and standing == current_standing { return order }

  if bid.messages > allowance {
    fail calls.invalid("Day {day} has room for only {allowance.with_commas()} messages.")
  }

  if bid.pledge() > balance {
    fail calls.invalid(
      "That bid pledges {bid.pledge().with_commas()} credits, and you have {balance.with_commas()}."
    )
  }

  db.bids.put(user.id, access.seal(user, Envelope { bid, placed_at: now }))
  db.endings.remove(user.id)
  if standing is some(terms) {
    db.standing.put(user.id, access.seal(user, StandingBid { terms, placed_at: now }))
  } else {
    db.standing.remove(user.id)
  }

  order
}

// The day's bid that an order calls for.
fn bid_from(order: Order, allowance: Volume, balance: Credits) -> Bid {
  Order { mailing, kind, price } = order
  messages = match kind {
    :ordinary(messages) => messages
    :standing(plan) => plan.messages_for(price, allowance, balance) else {
      least = Bid { mailing, messages: terms.block_size, price }.pledge()
      fail calls.invalid(
        "Even 100 messages would pledge {least.with_commas()} credits, and you have {balance.with_commas()}."
      )
    }
  }

  Bid { mailing, messages, price }
}

// If the bid came from a standing one, this stops that too.
export mutation withdraw(user: User, edit db: State, day: Int, seen: Seen<Bid>) {
  _ = open_round(db, day)
  envelope = access.own_envelope(db, user) else return
  seen.check_unchanged(envelope.bid)
  db.bids.remove(user.id)
  db.standing.remove(user.id)
}

// Stops a standing bid at any stage. It takes no day, and lets what's left differ from what was
// shown, so that it still works if a day's results get in first.
export mutation stop(user: User, edit db: State, seen: Seen<Standing>) {
  claim if succeeds {
    not db.standing.has(user.id) and not (db.is_bidding() and db.bids.has(user.id))
  }

  if access.own_standing(db, user) is some(standing) {
    seen.check_unchanged(Standing { ..standing, left: seen.value.left })
  } else if db.bids.has(user.id) {
    fail calls.invalid("Your bid is an ordinary one now. You can withdraw it instead.")
  }

  if db.is_bidding() { db.bids.remove(user.id) }
  db.standing.remove(user.id)
}

// `day` is the one that the member was shown, so a screen that's behind can't bid in a later round.
fn open_round(db: State, day: Int) -> Round {
  round = db.rounds.get(day) else fail calls.invalid("Bidding for day {day} hasn't opened.")
  if day != db.day or not db.is_bidding() {
    fail calls.invalid("Bidding for day {day} has closed.")
  }

  round
}
