// Shares out an allowance among the bids. It's a uniform-price auction, so every winner pays the
// same price, which is set by the best bid that goes short.
import ../share/terms { Bid, Messages, Price, Volume, cost, deposit_for, least_price }

pub data Entrant { member_id: Text, bid: Bid, placed_at: Moment }

// What an entrant won, which may be nothing.
pub data Award { member_id: Text, bid: Bid, placed_at: Moment, messages: Messages }
  where messages <= bid.messages

pub fn Award.is_short(self) -> Bool { @messages < @bid.messages }

// Fills the highest bids first, and of two equal ones the earlier. The awards are in that order.
pub fn allocate(allowance: Volume, entrants: [Entrant]) -> List<Award> {
  // The allowance is never exceeded, and none of it is left while somebody wants more.
  claim result.sum(award => award.messages) <= allowance
  claim if result.any(award => award.messages < award.bid.messages) {
    result.sum(award => award.messages) == allowance
  }

  // Nobody gets room while a better bid goes short.
  claim every better in result {
    every worse in result {
      if beats(better, worse) and worse.messages > 0 { better.messages == better.bid.messages }
    }
  }

  // The best bids come first, and every award is whole blocks.
  claim every later in 0..result.size {
    every earlier in 0..later {
      not beats(result[later], result[earlier])
        and (result[later].messages == 0 or not result[earlier].is_short())
    }
  }

  claim every award in result { award.messages % 100 == 0 }

  // No bid is dropped, repeated or altered.
  claim is_permutation(result.map(entrant_of), entrants)

  ranked = entrants.sorted_by(entrant => (-entrant.bid.price, entrant.placed_at))
  var awards = List<Award>(), room: Messages = allowance
  for at, entrant in ranked {
    invariant awards.size == at and every i in 0..at { identical(entrant_of(awards[i]), ranked[i]) }
    invariant awards.sum(award => award.messages) + room == allowance
    invariant room % 100 == 0 and every award in awards { award.messages % 100 == 0 }
    invariant room == 0 or every award in awards { not award.is_short() }
    invariant every later in 0..at {
      every i in 0..later { awards[later].messages == 0 or not awards[i].is_short() }
    }

    Entrant { member_id, bid, placed_at } = entrant
    messages = min(bid.messages, room)
    awards.push(Award { member_id, bid, placed_at, messages })
    room -= messages
  }

  prove identical(awards.map(entrant_of), ranked)
  awards
}

spec fn beats(a: Award, b: Award) -> Bool {
  a.bid.price > b.bid.price or (a.bid.price == b.bid.price and a.placed_at < b.placed_at)
}

spec fn entrant_of(award: Award) -> Entrant {
  Entrant { member_id: award.member_id, bid: award.bid, placed_at: award.placed_at }
}

// The price is that of the highest bid that didn't wholly fit, or the least if they all did.
pub fn clearing_price(awards: [Award]) -> Price {
  claim every award in awards {
    award.messages == award.bid.messages or award.bid.price <= result
  }

  claim result == least_price or any award in awards {
    award.messages < award.bid.messages and award.bid.price == result
  }

  var price: Price = least_price
  for award in awards {
    if award.is_short() { price = max(price, award.bid.price) }
  }

  price
}

// No winner pays a higher price than they offered, or owes more than they pledged.
pub proof fn nobody_is_overcharged(allowance: Volume, entrants: [Entrant]) {
  spec awards = allocate(allowance, entrants)
  spec price = clearing_price(awards)
  claim every award in awards { award.messages == 0 or price <= award.bid.price }
  claim every award in awards {
    cost(award.messages, price) + deposit_for(award.messages) <= award.bid.pledge()
  }
}

// Nobody bids against themselves. With no rival, a bid that the day has room for is filled at 1.
pub proof fn a_lone_bidder_pays_the_least(allowance: Volume, entrant: Entrant) {
  require entrant.bid.messages <= allowance

  spec awards = allocate(allowance, [entrant])
  claim awards.size == 1 and awards[0].messages == entrant.bid.messages
  claim clearing_price(awards) == 1
}
