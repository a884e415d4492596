// Helpers for a member's own bid.
import calls { Edit, Seen }
import server/scenarios { TestClient, wait }
import ../../share/orders
import ../../share/orders { Order }
import ../../share/standing { Plan }
import ../bids

// The label of the box that makes a bid a standing one.
pub const keep_bidding = "Keep bidding until it's sent"

pub fn ordinary_order(messages: Int, price: Int, mailing: Str = "News") -> Order {
  Order { mailing, kind: :ordinary(messages), price }
}

pub fn standing_order(left: Int, price: Int, limit: Int? = none, mailing: Str = "News") -> Order {
  Order { mailing, kind: :standing(Plan { left, daily_limit: limit }), price }
}

// The call that saves an order, from a window that shows `was`.
pub fn placing(day: Int, order: Order, was: Order? = none) -> calls.ExportCall<Order?> {
  Server.bids.place(day, Edit<Order?>.of(was, order))
}

// What a window that's up to date shows.
pub fn current_order(member: TestClient) -> Order? {
  mine = member.send(Server.bids.mine())
  orders.from_bid(try mine.bid, mine.standing)
}

// Seals an ordinary bid, for a member who has none yet.
pub fn bid(member: TestClient, day: Int, messages: Int, price: Int, mailing: Str = "News") {
  _ = member.send(placing(day, ordinary_order(messages, price, mailing)))
}

// Seals a standing bid, in place of any that the member has.
pub fn stand(member: TestClient, day: Int, left: Int, price: Int, limit: Int? = none) {
  wait(1ms)  // so that no two bids are placed at the same moment
  _ = member.send(placing(day, standing_order(left, price, limit), was: current_order(member)))
}

// The call that stops their standing bid as it is now.
pub fn stopping(member: TestClient) -> calls.ExportCall<()> {
  Server.bids.stop(Seen.of(member.send(Server.bids.mine()).standing else panic("it's running")))
}

// The call that withdraws their bid as it is now.
pub fn withdrawing(member: TestClient, day: Int) -> calls.ExportCall<()> {
  Server.bids.withdraw(day, Seen.of(member.send(Server.bids.mine()).bid else panic("it's sealed")))
}
