// The rounds, as every member may see them. Nothing here reads a sealed bid.
import calls
import fields
import server/backend { User }
import ../share/results { Outcome }
import ../share/terms { Bid, cost, deposit_for }
import ./account
import ./record_checks
import ./state { Auction, Round, State }

pub type Stage = bidding | sending | settled

// One bid of a closed round. `rank` counts from 1.
pub data Placing {
  key member_id: Text,
  rank: Int,
  name: Text,
  bid: Bid,
  awarded: Int,
  paid: Int,
  deposit: Int,
  outcome: Outcome?,
}

pub Placing is fields.Fields

// `price` and `closed_at` are none, and `placings` is empty, until the round is closed.
pub data Day {
  number: Int,
  stage: Stage,
  allowance: Int,
  price: Int?,
  closed_at: Moment?,
  placings: List<Placing>,
}

// The round that's under way, or none before the warm-up starts.
export query current(_user: User, db: State) -> Day? {
  claim succeeds
    and if result is some(day) { is_day(day, db, db.day) } else { not db.rounds.has(db.day) }

  shown(db, db.day, try db.rounds.get(db.day))
}

export query one(_user: User, db: State, number: Int) -> Day {
  claim if succeeds { is_day(result, db, number) } else { not db.rounds.has(number) }

  round = db.rounds.get(number) else fail calls.not_found("The warm-up has no day {number} yet.")
  shown(db, number, round)
}

// It's that day's record and no other's. `placings_show_the_record` says what's in the placings.
spec fn is_day(day: Day, db: State, number: Int) -> Bool {
  db.rounds.row(number) is some(round)
    and day.number == number
    and day.allowance == round.allowance
    and day.price == round.auction?.price
    and identical(day.placings, placings_of(db, round))
}

fn shown(db: State, number: Int, round: Round) -> Day {
  Day {
    number,
    stage: stage_of(round),
    allowance: round.allowance,
    price: round.auction?.price,
    closed_at: round.auction?.closed_at,
    placings: placings_of(db, round),
  }
}

fn stage_of(round: Round) -> Stage {
  if round.auction is none {
    :bidding
  } else if round.outcomes is none {
    :sending
  } else {
    :settled
  }
}

fn placings_of(db: State, round: Round) -> List<Placing> {
  auction = round.auction else return []
  var placings = List<Placing>()
  for i, award in auction.awards {
    placings.push(Placing {
      member_id: award.member_id,
      rank: i + 1,
      name: account.name_of(db, award.member_id),
      bid: award.bid,
      awarded: award.messages,
      paid: cost(award.messages, auction.price),
      deposit: deposit_for(award.messages),
      outcome: round.outcomes?.get(i),
    })
  }

  placings
}

// Each bidder is shown by name, with their own bid, award and charge. Once the results are in, the
// winners and nobody else have an outcome, and it accounts for that winner's deposit.
pub proof fn placings_show_the_record(db: State, round: Round, auction: Auction) {
  require round.auction == auction and record_checks.has_fair_outcomes(round)

  spec placings = placings_of(db, round)
  claim placings.size == auction.awards.size and every i, placing in placings {
    spec award = auction.awards[i]
    placing.member_id == award.member_id
      and placing.name == (db.names.row(award.member_id) else "")
      and placing.rank == i + 1
      and placing.bid == award.bid
      and placing.awarded == award.messages
      and placing.paid == cost(award.messages, auction.price)
      and placing.deposit == deposit_for(award.messages)
      and (placing.outcome is not none) == (round.outcomes is not none and placing.awarded > 0)
      and if placing.outcome is some(outcome) {
        outcome == round.outcomes?.get(i) and outcome.refund + outcome.forfeit == placing.deposit
      }
  }
}
