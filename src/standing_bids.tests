// Standing bids, by way of the server's calls. Day 1 has room for 1,000 messages.
import calls { Edit, Seen }
import server/scenarios { TestClient, wait }
import ../share/orders
import ../share/orders { Order, Plan }
import ./bids { bid }
import ./credits { books, funded }
import ./days
import ./main { play }
import ./people { id_of }
import ./rounds { started }

with scenarios

pub fn standing_order(left: Int, price: Int, limit: Int? = none) -> Order {
  Order { mailing: "News", messages: none, price, plan: Plan { left, daily_limit: limit } }
}

// The call that saves this order from a window that's up to date.
pub fn saving(member: TestClient, day: Int, order: Order) -> calls.ExportCall<Order?> {
  mine = member.send(Server.bids.mine())
  Server.bids.place(
    day,
    Edit<Order?>.of(mine.bid.map(it => orders.behind(it, mine.standing)), order),
  )
}

pub fn stand(member: TestClient, day: Int, left: Int, price: Int, limit: Int? = none) {
  wait(1ms)  // so that no two bids are placed at the same moment
  _ = member.send(saving(member, day, standing_order(left, price, limit)))
}

pub fn stopping(member: TestClient) -> calls.ExportCall<()> {
  Server.bids.stop(Seen.of(member.send(Server.bids.mine()).standing else panic("it's running")))
}

// Describes a member's own bid, as in "asks 1000, pledges 150; 2350 left".
fn position(member: TestClient) -> Text {
  mine = member.send(Server.bids.mine())
  var parts = List<Text>()
  if mine.bid is some(bid) { parts.push("asks {bid.messages}, pledges {bid.pledge()}") }
  if mine.standing is some(standing) { parts.push("{standing.left} left") }
  parts.join("; ")
}

// Closes the day, and says who won what.
fn close(pat: TestClient, day: Int) -> Text {
  pat.send(Server.rounds.close(day))
  pat.send(Server.days.one(day)).placings
    .map(it => "{it.name} {it.awarded} for {it.paid}")
    .join(", ")
}

// ## Placing and changing

test "a standing bid may be for more than the allowance, and its day's bid is like any other" {
  play(() => {
    (pat, ann) = (started(), funded("ann", 1_000))
    stand(ann, 1, each(2_350, 1_000_000), 10, limit: each(none, some(1_000_000)))
    expect position(ann).starts_with("asks 1000, pledges 150; ")
    expect pat.send(Server.bids.count()) == 1 and position(pat) == ""
    expect ann.send(Server.credits.give_back(851)) fails e
      and e.message == "You can spare only 850 credits."
    expect close(pat, 1) == "ann 1000 for 10"
  })
}

test "one that can't pledge 100 messages is refused, and the earlier bid stays" {
  play(() => {
    (_, ann) = (started(), funded("ann", 104))
    stand(ann, 1, 5_000, 99)
    expect ann.send(saving(ann, 1, standing_order(4_000, 100))) fails e
      and e.message == "Even 100 messages would pledge 105 credits, and you have 104."
    expect position(ann) == "asks 100, pledges 104; 5000 left"
  })
}

test "an order with no size is refused" {
  play(() => {
    (_, ann) = (started(), funded("ann", 100))
    expect ann.send(saving(ann, 1, Order { mailing: "News", messages: none, price: 1 })) fails e
      and e.message == "Fill in your bid."
  })
}

test "a switch either way seals a bid anew, even if the day's bid is the same" {
  play(() => {
    (pat, ann, bo) = (started(), funded("ann", 1_000), funded("bo", 1_000))
    (ordinary, standing) =
      (Order { mailing: "News", messages: 1_000, price: 8 }, standing_order(1_000, 8))
    (first, second, shown) = each(
      (copy ordinary, copy standing, "asks 1000, pledges 130; 1000 left"),
      (copy standing, copy ordinary, "asks 1000, pledges 130"),
    )
    _ = ann.send(saving(ann, 1, first))
    stand(bo, 1, 1_000, 8)
    wait(1s)
    expect ann.send(saving(ann, 1, second)) == second and position(ann) == shown
    expect close(pat, 1) == "bo 1000 for 80, ann 0 for 0"
  })
}

test "saving the same terms loses its place in a tie if a grant has changed the day's bid" {
  play(() => {
    (pat, ann, bo) = (started(), funded("ann", 80), funded("bo", 1_000))
    stand(ann, 1, 5_000, 5)
    stand(bo, 1, 5_000, 5)
    (granted, awards) =
      each((9, "ann 800 for 40, bo 200 for 10"), (10, "bo 1000 for 50, ann 0 for 0"))
    pat.send(Server.credits.grant([id_of(pat, "ann")], granted))
    stand(ann, 1, 5_000, 5)
    expect close(pat, 1) == awards
  })
}

test "a window that shows an ordinary bid can't replace a standing one" {
  play(() => {
    (_, ann) = (started(), funded("ann", 1_000))
    bid(ann, 1, 1_000, 10)
    late = saving(ann, 1, Order { mailing: "News", messages: 500, price: 10 })
    stand(ann, 1, 2_350, 10)
    expect ann.send(late) fails e and e.code == "changed_elsewhere"
    expect position(ann) == "asks 1000, pledges 150; 2350 left"
  })
}

// ## Stopping

test "stopping it during bidding withdraws the day's bid, and withdrawing that stops it" {
  play(() => {
    (_, ann) = (started(), funded("ann", 1_000))
    stand(ann, 1, 2_350, 10)
    sealed = ann.send(Server.bids.mine()).bid else panic("she has bid")
    ann.send(each(stopping(ann), Server.bids.withdraw(1, Seen.of(sealed))))
    expect position(ann) == "" and ann.send(Server.bids.count()) == 0
  })
}

test "a late stop doesn't take away a bid that's been given other terms, or made ordinary" {
  play(() => {
    (_, ann) = (started(), funded("ann", 1_000))
    stand(ann, 1, 2_350, 10)
    late = stopping(ann)
    (order, why) = each(
      (standing_order(2_350, 11), "has changed since you saw it"),
      (Order { mailing: "News", messages: 1_000, price: 10 }, "is an ordinary one now"),
    )
    _ = ann.send(saving(ann, 1, order))
    expect ann.send(late) fails e and e.message.contains(why)
    expect ann.send(Server.bids.count()) == 1
  })
}

test "after the close it pledges nothing, and can be stopped but not changed" {
  play(() => {
    (pat, ann) = (started(), funded("ann", 1_000))
    stand(ann, 1, 2_350, 10)
    _ = close(pat, 1)
    expect position(ann) == "2350 left" and ann.send(Server.bids.count()) == 0
    expect ann.send(saving(ann, 1, standing_order(9_000, 10))) fails e
      and e.message == "Bidding for day 1 has closed."
    ann.send(Server.credits.give_back(940))
    ann.send(stopping(ann))
    expect position(ann) == "" and books(ann) == "pot 99950, Pat 0, ann 0+50"
  })
}
