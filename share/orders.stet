// What the bid form holds, which is either an ordinary bid or a standing one.
import ./standing { Remaining, Standing }
import ./terms { Bid, Mailing, Price, Volume }

pub data Plan { left: Remaining, daily_limit: Volume? }

// A standing bid has a `plan` in place of `messages`. An ordinary one has just the fields of a Bid,
// so a page from before there were standing bids can still place one.
pub data Order { mailing: Mailing, messages: Volume?, price: Price, plan: Plan? = none }

// The order that a member's bid for the day came from.
pub fn behind(bid: Bid, standing: Standing?) -> Order {
  claim result.as_standing() == standing
  claim if standing is none { result.as_ordinary() == bid }

  Standing { mailing, left, price, daily_limit } = standing
    else return Order { mailing: bid.mailing, messages: bid.messages, price: bid.price }

  Order { mailing, messages: none, price, plan: Plan { left, daily_limit } }
}

pub fn Order.as_ordinary(self) -> Bid? {
  Bid { mailing: @mailing, messages: try @messages, price: @price }
}

pub fn Order.as_standing(self) -> Standing? {
  Plan { left, daily_limit } = try @plan
  Standing { mailing: @mailing, left, price: @price, daily_limit }
}
