// Runs an auction of bids that were placed in this order, each a name, a size and a price.
fn awards_for(allowance: Volume, bids: [(Str, Int, Int)]) -> Text {
  var entrants = List<Entrant>()
  for i, (member_id, messages, price) in bids {
    bid = Bid { mailing: "News", messages, price }
    entrants.push(Entrant { member_id, bid, placed_at: Moment.epoch() + 1s * i })
  }

  // They're reversed so that only their times can break a tie correctly.
  awards = allocate(allowance, entrants.reversed())
  won = awards.map(award => "{award.member_id} {award.messages}").join(", ")
  "{won} at {clearing_price(awards)}"
}

test "the bid that straddles the allowance is cut short, and sets the price" {
  expect awards_for(1_000, [("cy", 300, 4), ("ann", 600, 12), ("bo", 700, 8)])
    == "ann 600, bo 400, cy 0 at 8"
}

test "if the winners fit exactly, the best loser sets the price" {
  expect awards_for(1_000, [("ann", 600, 12), ("bo", 400, 8), ("cy", 300, 4)])
    == "ann 600, bo 400, cy 0 at 4"
}

test "if there's room for everyone, they pay the least price" {
  expect awards_for(each(1_000, 5_000), [("ann", 600, 12), ("bo", 400, 8)])
    == "ann 600, bo 400 at 1"
}

test "a tie goes to the earlier bid" {
  expect awards_for(1_000, [("zed", 800, 5), ("ann", 800, 5)]) == "zed 800, ann 200 at 5"
}

test "bids that are equal in price and time keep the order of their members' ids" {
  bid = Bid { mailing: "News", messages: 800, price: 5 }
  entrants = ["ann", "bo"].map(member_id => Entrant { member_id, bid, placed_at: Moment.epoch() })
  expect allocate(1_000, entrants).map(award => "{award.member_id} {award.messages}")
    == ["ann 800", "bo 200"]
}

expect allocate(1_000, []).is_empty()
