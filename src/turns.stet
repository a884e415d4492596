// Checks a change that closes a round or settles a day, against what was saved before it.
// `State.rules` runs these, and records.stet checks the record that the change leaves.
import server/private_rows { Private }
import ../share/results { Outcome }
import ./auction { Award }
import ./state { Auction, Envelope, State }

// Nobody has two awards, so this leaves no bid out. It compares envelopes without opening them.
pub fn awards_are_the_bids(before: State, after: State) -> Bool {
  if not before.is_bidding() { return true }
  auction = after.rounds.get(before.day)?.auction else return true
  auction.awards.size == before.bids.size()
    and auction.awards.all(award => before.bids.get(award.member_id) == sealed(award))
}

pub fn sealed(award: Award) -> Private<Envelope> {
  Private(award.member_id, Envelope { bid: award.bid, placed_at: award.placed_at })
}

// The days open one at a time, and each after the first has the allowance that the last one earned.
pub fn ramp_follows_results(before: State, after: State) -> Bool {
  if after.day == before.day { return true }
  if after.day != before.day + 1 or not after.is_bidding() { return false }
  if before.day == 0 { return true }

  last = after.rounds.get(before.day) else return false
  reports = (last.outcomes else return false).map(outcome => outcome.report)
  after.rounds.get(after.day)?.allowance
    == results.next_allowance(last.allowance, before.goal, reports)
}
