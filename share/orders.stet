// What the bid form holds, which is either an ordinary bid or a standing one.
import ./standing { Plan, Standing }
import ./terms { Bid, Mailing, Price, Volume }

// The kind of bid and its size are one part, so that when two windows' changes meet, the form keeps
// all of one or all of the other.
pub type Kind = ordinary(messages: Volume) | standing(plan: Plan)

pub data Order { mailing: Mailing, kind: Kind, price: Price }

// An Order is sent in the shape that pages from earlier releases use.
pub data SentOrder { mailing: Mailing, messages: Volume?, price: Price, plan: Plan? = none }

pub Order is StandIn {
  is_lossless = true
  rejection = "must have either messages or a plan"

  fn stand_in(self) -> SentOrder {
    match @kind {
      :ordinary(messages) => SentOrder { mailing: @mailing, messages, price: @price }
      :standing(plan) => SentOrder { mailing: @mailing, messages: none, price: @price, plan }
    }
  }

  fn from_stand_in(take sent: SentOrder) -> Order? {
    kind: Kind = match (sent.messages, sent.plan) {
      (some(messages), none) => :ordinary(messages)
      (none, some(plan)) => :standing(plan)
      else => return none
    }

    Order { mailing: sent.mailing, kind, price: sent.price }
  }
}

// The order that a member's bid for the day came from.
pub fn from_bid(bid: Bid, standing: Standing?) -> Order {
  claim result.as_standing() == standing
  claim if standing is none { result.as_ordinary() == bid }

  Standing { mailing, left, price, daily_limit } = standing
    else return Order { mailing: bid.mailing, kind: :ordinary(bid.messages), price: bid.price }

  Order { mailing, kind: :standing(Plan { left, daily_limit }), price }
}

spec fn Order.as_ordinary(self) -> Bid? {
  :ordinary(messages) = @kind else return none
  Bid { mailing: @mailing, messages, price: @price }
}

pub fn Order.as_standing(self) -> Standing? {
  :standing(Plan { left, daily_limit }) = @kind else return none
  Standing { mailing: @mailing, left, price: @price, daily_limit }
}
