import tasks
import server/scenarios { TestClient, anonymous }
import ./credits { books, funded }
import ./main { play }
import ./people { id_of }
import ./rounds { started }

with scenarios

// The call that a window makes when it shows no bid yet.
pub fn bidding(day: Int, messages: Int, price: Int) -> calls.ExportCall<Bid?> {
  Server.bids.place(day, Edit<Bid?>.of(none, Bid { mailing: "News", messages, price }))
}

pub fn bid(member: TestClient, day: Int, messages: Int, price: Int) {
  _ = member.send(bidding(day, messages, price))
}

test "a bid may pledge a member's whole balance, counting the deposit, and no more" {
  play(() => {
    (_, ann) = (started(), funded("ann", 100))
    expect ann.send(bidding(1, 500, 16)) fails e
      and e.message == "That bid pledges 105 credits, and you have 100."
    bid(ann, 1, 500, 15)
    expect ann.send(Server.credits.give_back(1)) fails e
      and e.message == "You can spare only 0 credits."
    expect books(ann) == "pot 99900, Pat 0, ann 100"
  })
}

test "nobody can bid for a day that hasn't opened, or without signing in" {
  play(() => {
    ann = funded("ann", 100)
    expect ann.send(bidding(0, 100, 1)) fails e and e.kind is :invalid
    _ = started()
    expect ann.send(bidding(2, 100, 1)) fails e and e.message == "Bidding for day 2 hasn't opened."
    expect anonymous().send(bidding(1, 100, 1)) fails e and e.kind is :signed_out
  })
}

test "of several windows that spend the same credits at once, only one succeeds" {
  play(() => {
    (_, ann) = (started(), funded("ann", 100))
    simulate(only: [], () => {
      replies = tasks.map_index(4, window => {
        if window % 2 == 0 {
          ann.post_call(bidding(1, 500, 10 + window))
        } else {
          ann.post_call(Server.credits.give_back(60))
        }
      })

      expect replies.count(reply => reply.status() == 200) == 1
    })
  })
}

test "a leaver's bid stands, and their credits can't be taken from under it" {
  play(() => {
    (pat, ann) = (started(), funded("ann", 100))
    bid(ann, 1, 100, 1)
    pat.send(Server.people.set_disabled(id_of(pat, "ann"), true))
    expect pat.send(Server.credits.reclaim(id_of(pat, "ann"))) fails e
      and e.message.starts_with("Their bid still stands.")
  })
}
