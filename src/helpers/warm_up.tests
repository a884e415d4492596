// Helpers that take the warm-up to where a test begins, and move it along.
import calls
import server/scenarios { Checkpoint, TestClient, checkpoint, wait }
import ../credits
import ../days
import ../reports { Figures }
import ../rounds
import ./accounts { id_of, joined, signed_in }
import ./bidding { bid, stand }
import ./reading { awards_on, position }

// Returns the postmaster, who has opened day 1 with room for 1,000 messages, and a goal of 10,000.
pub fn started() -> TestClient {
  pat = signed_in("admin")
  pat.send(Server.rounds.start(1_000, 10_000))
  pat
}

// Returns a new member, whom the postmaster has granted some credits.
pub fn funded(name: Str, amount: Int) -> TestClient {
  (member, pat) = (joined(name), signed_in("admin"))
  pat.send(Server.credits.grant([id_of(pat, name)], amount))
  member
}

// Closes the day, and says who won what.
pub fn close(postmaster: TestClient, day: Int) -> Text {
  postmaster.send(Server.rounds.close(day))
  awards_on(postmaster, day)
}

// Closes the day, and gives its mail time to go. Returns the moment before.
pub fn close_and_mail(postmaster: TestClient, day: Int) -> Checkpoint {
  since = checkpoint()
  postmaster.send(Server.rounds.close(day))
  wait(1m)
  since
}

// The call that reports what each winner sent and how much of it bounced, with the best bid first.
pub fn reporting(pat: TestClient, day: Int, figures: [(Int, Int)]) -> calls.ExportCall<()> {
  placings = pat.send(Server.days.one(day)).placings
  var lines = List<Figures>()
  for i, (sent, bounced) in figures {
    lines.push(Figures { member_id: placings[i].member_id, sent, bounced })
  }

  Server.reports.enter(day, lines)
}

// ## Days that are under way

pub data Coop { pat: TestClient, ann: TestClient, bo: TestClient, cy: TestClient }

// Three members have 1,000 credits each, and have bid for more than day 1's allowance. When it's
// closed, Ann will win 600 messages, Bo 400 and Cy none, at Bo's price of 8.
pub fn with_three_bids() -> Coop {
  coop = Coop {
    pat: started(),
    ann: funded("ann", 1_000),
    bo: funded("bo", 1_000),
    cy: funded("cy", 1_000),
  }

  bid(coop.cy, 1, 300, 4)
  bid(coop.ann, 1, 600, 12, mailing: "Spring news")
  bid(coop.bo, 1, 700, 8)
  coop
}

// Day 1 is closed. Ann has won 600 messages, with a deposit of 30, and Bo 400, with one of 20.
pub fn with_two_senders() -> Coop {
  coop = with_three_bids()
  coop.pat.send(Server.rounds.close(1))
  coop
}

// Returns the postmaster, and Ann. Her standing bid of 2,350 at 10 has won all of day 1.
pub fn with_ann_sending() -> (TestClient, TestClient) {
  (pat, ann) = (started(), funded("ann", 1_000))
  stand(ann, 1, 2_350, 10)
  expect position(ann) == "asks 1000, pledges 150; 2350 left at 10"
  expect close(pat, 1) == "ann 1000 for 10"
  (pat, ann)
}
