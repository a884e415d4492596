import tasks
import test_tabs { css }
import server/scenarios { becomes_true, wait }
import ./bids
import ./helpers/accounts { joined, signed_in }
import ./helpers/bidding { bid, current_order, ordinary_order, placing, withdrawing }
import ./helpers/reading { awards_on, books }
import ./helpers/warm_up { Coop, close, funded, started, with_three_bids }
import ./main { Lag, play }

with scenarios

// ## Starting

test "only a postmaster starts the warm-up, and only once" {
  play(() => {
    expect joined("ann").send(Server.rounds.start(100, 100)) fails e and e.kind is :forbidden
    expect signed_in("admin").send(Server.rounds.start(200, 100)) fails e and e.field == "goal"
    expect started().send(Server.rounds.start(100, 100)) fails e
      and e.message == "The warm-up has already started."
  })
}

test "the goal can be changed, but not to less than the allowance" {
  play(() => {
    pat = started()
    expect pat.send(Server.rounds.set_goal(Edit.of(10_000, 900))) fails e
      and e.message == "The goal can't be below the current allowance of 1,000."
    lowering = Server.rounds.set_goal(Edit.of(10_000, 1_000))
    expect joined("ann").send(lowering) fails e and e.kind is :forbidden
    expect pat.send(lowering) == 1_000
  })
}

test "the postmaster opens day 1, and a waiting member's screen follows" with test_tabs {
  play(() => {
    (ann, pat) = (joined("ann").open_tab("/"), signed_in("admin").open_tab("/"))
    expect ann.is_visible("The server is still cold") and not ann.is_visible("Open day 1")
    pat.type("First allowance", "250")
    pat.click("Open day 1")
    expect pat.is_visible("Enter a multiple of 100, from 100 to 1,000,000.")
    pat.type("First allowance", "300")
    pat.click("Open day 1")
    expect becomes_true(15s, () => ann.texts(css(".reading strong")) == ["300"])
    expect ann.is_visible("To bid, you need a grant of credits from the pot.")
  })
}

// ## Closing

const books_after_closing = "pot 97080, Pat 0, ann 922+30, bo 948+20, cy 1000"

test "closing charges each winner once, even if the server crashes or its disk fails" {
  play(() => {
    Coop { pat, cy, .. } = with_three_bids()
    same_call = pat.with_header("idempotency-key", "close")
    _ = simulate(() => same_call.post_call(Server.rounds.close(1)))
    same_call.send(Server.rounds.close(1))
    expect awards_on(cy, 1) == "ann 600 for 48, bo 400 for 32, cy 0 for 0"
    expect books(cy) == books_after_closing
  })
}

test "only a postmaster closes a round, and after that no bid can come or go" {
  play(() => {
    Coop { pat, ann, cy, .. } = with_three_bids()
    withdrawal = withdrawing(ann, 1)
    expect ann.send(Server.rounds.close(1)) fails e and e.kind is :forbidden
    pat.send(Server.rounds.close(1))

    too_late = "Bidding for day 1 has closed."
    expect cy.send(placing(1, ordinary_order(100, 99))) fails e and e.message == too_late
    expect ann.send(withdrawal) fails e and e.message == too_late
    expect pat.send(Server.rounds.close(1)) fails e
      and e.message == "Day 1 has already been closed."
    expect books(cy) == books_after_closing
  })
}

test "a round with no bids stays open" {
  play(() => {
    expect started().send(Server.rounds.close(1)) fails e
      and e.message.starts_with("Nobody has bid yet")
  })
}

test "a bid that's changed loses its place in a tie, and one that's only saved again keeps it" {
  play(() => {
    (pat, ann, bo) = (started(), funded("ann", 500), funded("bo", 500))
    bid(ann, 1, 800, 5)
    wait(1s)
    bid(bo, 1, 800, 5)
    wait(1s)
    (messages, expected) =
      each((800, "ann 800 for 40, bo 200 for 10"), (900, "bo 800 for 40, ann 200 for 10"))
    _ = ann.send(placing(1, ordinary_order(messages, 5), was: current_order(ann)))
    expect close(pat, 1) == expected
  })
}

test "a bid that races the close either counts or is refused" (lags: [Lag; 2]) {
  set_time_limit(2m)
  play(() => {
    (pat, di) = (with_three_bids().pat, funded("di", 1_000))
    simulate(only: [], () => {
      replies = tasks.map_index(2, i => {
        wait(1ms * lags[i])
        if i == 0 {
          pat.post_call(Server.rounds.close(1))
        } else {
          di.post_call(placing(1, ordinary_order(300, 10)))
        }
      })

      expect awards_on(di, 1)
        == if replies[1].status() == 200 {
          "ann 600 for 48, di 300 for 24, bo 100 for 8, cy 0 for 0"
        } else {
          "ann 600 for 48, bo 400 for 32, cy 0 for 0"
        }

      expect di.send(Server.bids.count()) == 0
    })
  })
}
