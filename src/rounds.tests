import server/scenarios { TestClient }
import ./account { joined, signed_in }
import ./main { play }

with scenarios

// Returns the postmaster, who has opened day 1 with room for 1,000 messages, and a goal of 10,000.
pub fn started() -> TestClient {
  pat = signed_in("admin")
  pat.send(Server.rounds.start(1_000, 10_000))
  pat
}

test "only a postmaster starts the warm-up, and only once" {
  play(() => {
    expect joined("ann").send(Server.rounds.start(100, 100)) fails e and e.kind is :forbidden
    expect signed_in("admin").send(Server.rounds.start(200, 100)) fails e and e.field == "goal"
    expect started().send(Server.rounds.start(100, 100)) fails e
      and e.message == "The warm-up has already started."
  })
}

test "the goal can be changed, but not to less than the allowance" {
  play(() => {
    pat = started()
    expect pat.send(Server.rounds.set_goal(Edit.of(10_000, 900))) fails e
      and e.message == "The goal can't be below the current allowance of 1,000."
    lowering = Server.rounds.set_goal(Edit.of(10_000, 1_000))
    expect joined("ann").send(lowering) fails e and e.kind is :forbidden
    expect pat.send(lowering) == 1_000
  })
}
