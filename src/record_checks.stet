// Checks a day's record against the house rules. It doesn't call `allocate` or `settle`, which made
// the record, so a slip in one of those isn't repeated here.
import ../share/results { Outcome }
import ../share/terms { block_size, deposit_for, least_price }
import ./auction { Award }
import ./state { Auction, Round }

// The bids were filled in order, a block at a time, until they or the room ran out. The first that
// went short set the price.
pub fn is_fair(auction: Auction, allowance: Int) -> Bool {
  awards = auction.awards
  is_in_order = every i in 1..awards.size { may_follow(awards[i], awards[i - 1]) }
  first_short = awards.first_where(award => award.is_short())
  is_in_order
    and not awards.is_empty()
    and awards.all(award => award.messages % block_size == 0)
    and (first_short is none or auction.awarded() == allowance)
    and auction.price == (first_short?.bid.price else least_price)
}

fn may_follow(award: Award, previous: Award) -> Bool {
  (price, previous_price) = (award.bid.price, previous.bid.price)
  (price < previous_price or (price == previous_price and award.placed_at >= previous.placed_at))
    and (award.messages == 0 or not previous.is_short())
}

// What the rest of a day relies on: nobody has two awards, and the winners come first.
pub spec fn are_orderly(awards: [Award]) -> Bool {
  awards.all_distinct(award => award.member_id) and every later in 0..awards.size {
    every i in 0..later { awards[later].messages == 0 or awards[i].messages > 0 }
  }
}

pub fn check_orderly(awards: [Award]) -> Bool {
  claim result == are_orderly(awards)

  var seen = Set<Text>()
  for at, award in awards {
    invariant every id: Text {
      seen.has(id) == any i in 0..at { awards[i].member_id == id }
    }

    invariant are_orderly(awards[..at])

    if seen.has(award.member_id) { return false }
    if at > 0 and award.messages > 0 and awards[at - 1].messages == 0 { return false }
    seen.add(award.member_id)
  }

  true
}

pub fn has_fair_outcomes(round: Round) -> Bool {
  outcomes = round.outcomes else return true
  round.auction is some(auction) and is_settled_fairly(auction.awards, outcomes)
}

// The winners have an outcome each, at the same position as their award, and the others have none.
// Each deals with that winner's own deposit, as their figures call for.
pub fn is_settled_fairly(awards: [Award], outcomes: [Outcome]) -> Bool {
  lost = outcomes.sum(outcome => i128(outcome.forfeit))
  clean_senders = outcomes.count(outcome => outcome.verdict is :clean)
  share = if clean_senders == 0 { 0 } else { lost / clean_senders }
  outcomes.size <= awards.size and every i, award in awards {
    if i < outcomes.size { belongs_to(outcomes[i], award, share) } else { award.messages == 0 }
  }
}

fn belongs_to(outcome: Outcome, award: Award, share: i128) -> Bool {
  Outcome { report, verdict, .. } = outcome
  deposit = deposit_for(award.messages)
  award.messages > 0
    and report.sent <= award.messages
    and verdict == report.verdict()
    and outcome.refund == (if verdict is :dirty { 0 } else { deposit })
    and outcome.forfeit == (if verdict is :dirty { deposit } else { 0 })
    and outcome.share == (if verdict is :clean { share } else { 0 })
}
