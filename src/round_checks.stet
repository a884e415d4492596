// Checks a change that closes a round or settles a day, against what was saved before it.
// `State.rules` runs these, and record_checks.stet checks the record that the change leaves.
import server/private_rows { Private }
import ../share/results { Outcome }
import ../share/terms { Bid, Price, cost, deposit_for }
import ./auction { Award }
import ./record_checks
import ./state { Auction, Entry, Envelope, State }

// Nobody has two awards, so this leaves no bid out.
pub fn awards_are_the_bids(before: State, after: State) -> Bool {
  if not before.is_bidding() { return true }
  auction = after.rounds.get(before.day)?.auction else return true
  auction.awards.size == before.bids.size()
    and auction.awards.all(award => stood(before, award.member_id, award.bid, award.placed_at))
}

// Whether this is the member's sealed bid. It compares two envelopes, and opens neither.
pub fn stood(db: State, member_id: Str, bid: Bid, placed_at: Moment) -> Bool {
  sealed = db.bids.get(member_id) else return false
  sealed == Private(sealed.owner, Envelope { bid, placed_at })
}

// The days open one at a time, and each after the first has the allowance that the last one earned.
pub fn ramp_follows_results(before: State, after: State) -> Bool {
  if after.day == before.day { return true }
  if after.day != before.day + 1 or not after.is_bidding() { return false }
  if before.day == 0 { return true }

  last = after.rounds.get(before.day) else return false
  reports = (last.outcomes else return false).map(outcome => outcome.report)
  after.rounds.get(after.day)?.allowance
    == results.next_allowance(last.allowance, before.goal, reports)
}

// ## Credits

// What a day's record calls for in one change, for one bidder.
pub data Dues {
  payment: Size = 0,
  hold: Size = 0,
  refund: Size = 0,
  forfeit: Size = 0,
  share: Size = 0,
}

pub fn charges(awards: [Award], price: Price) -> List<Dues> {
  awards.map(it => Dues { payment: cost(it.messages, price), hold: deposit_for(it.messages) })
}

pub fn payouts(outcomes: [Outcome]) -> List<Dues> {
  outcomes.map(it => Dues { refund: it.refund, forfeit: it.forfeit, share: it.share })
}

// How much they add to the member's balance.
pub fn Dues.gain(self) -> Int { Int(@refund) + @share - @payment - @hold }

fn Dues.calls_for(self, entry: Entry, day: Int) -> Bool {
  amount = match entry.movement {
    :payment => @payment
    :hold => @hold
    :refund => @refund
    :forfeit => @forfeit
    :share => @share
    :grant | :gift | :reclaim => return false
  }

  entry.amount == amount and entry.day == day
}

// Closing and settling move just the credits that the day's record shows, each with its own line in
// the ledger. No other change makes such a line.
pub fn credits_follow_record(before: State, after: State) -> Bool {
  if after.rounds.get(before.day) is some(round) and round.auction is some(auction) {
    Auction { awards, price, .. } = auction
    if before.is_bidding() {
      return moves_just(before, after, awards, charges(awards, price))
    }

    if round.outcomes is some(outcomes) {
      return moves_just(before, after, awards, payouts(outcomes))
    }
  }

  moves_nothing_for_a_day(before, after)
}

// `dues[i]` is for the member of `awards[i]`. The invariants see to their deposits.
fn moves_just(before: State, after: State, awards: [Award], dues: [Dues]) -> Bool {
  claim if after.wallets.has_same_origin(before.wallets)
      and after.ledger.has_same_origin(before.ledger)
      and dues.size <= awards.size
      and record_checks.are_orderly(awards) {
    result
      == (touches_only(before, after, before.day, awards, dues) and every i, due in dues {
        after.wallet(awards[i].member_id).balance
          == before.wallet(awards[i].member_id).balance + due.gain()
      })
  }

  if dues.size > awards.size { return false }
  var due_to = Map<Text, Dues>()
  for i, due in dues {
    invariant if record_checks.are_orderly(awards) {
      every k in 0..i { due_to.get(awards[k].member_id) == dues[k] }
    }

    invariant every id, it in due_to {
      any k in 0..i { awards[k].member_id == id and dues[k] == it }
    }

    id = awards[i].member_id
    if after.wallet(id).balance != before.wallet(id).balance + due.gain() { return false }
    due_to[id] = due
  }

  after.wallets.all_changes(before.wallets, (id, _, _) => due_to.has(id))
    and after.ledger.all_changes(before.ledger, (_, _, line) => {
      entry = line else return false
      due_to.get(entry.member_id) is some(due) and due.calls_for(entry, before.day)
    })
}

// Only these members' wallets have changed, and each new line of the ledger is one of their dues.
pub spec fn touches_only(
  before: State,
  after: State,
  day: Int,
  awards: [Award],
  dues: [Dues],
) -> Bool {
  dues.size <= awards.size
    and (every id: Text {
      after.wallets.row(id) == before.wallets.row(id)
        or any i in 0..dues.size { awards[i].member_id == id }
    })
    and every number: Int {
      after.ledger.row(number) == before.ledger.row(number)
        or (after.ledger.row(number) is some(entry) and any i, due in dues {
          awards[i].member_id == entry.member_id and due.calls_for(entry, day)
        })
    }
}

fn moves_nothing_for_a_day(before: State, after: State) -> Bool {
  after.ledger.all_changes(before.ledger, (_, _, line) => {
    line is some(entry) and entry.day is none and entry.movement is :grant | :gift | :reclaim
  })
}
