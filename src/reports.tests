import test_tabs { css }
import server/scenarios { TestClient, kill, start, wait }
import ./bids
import ./credits
import ./days
import ./helpers/accounts { id_of, signed_in }
import ./helpers/bidding { bid, ordinary_order, placing }
import ./helpers/reading { books, rows }
import ./helpers/warm_up { Coop, funded, reporting, started, with_two_senders }
import ./main { play }

with scenarios

fn open_round(member: TestClient) -> Text {
  day = member.send(Server.days.current()) else panic("the warm-up has started")
  "day {day.number}: {day.stage.name} for {day.allowance}"
}

test "clean sending returns the deposits and raises the allowance, and a restart loses nothing" {
  play(() => {
    Coop { pat, cy, .. } = with_two_senders()
    pat.send(reporting(pat, 1, [(600, 12), (400, 0)]))
    bid(cy, 2, 100, 1)
    kill()
    start([])
    expect books(cy) == "pot 97080, Pat 0, ann 952, bo 968, cy 1000"
    expect open_round(cy) == "day 2: bidding for 1500"
    expect cy.send(Server.bids.mine()).bid?.messages == 100
  })
}

test "a dirty list shrinks the allowance and its deposit is shared once, even through a crash" {
  play(() => {
    Coop { pat, cy, .. } = with_two_senders()
    (same_call, entering) =
      (pat.with_header("idempotency-key", "day-1"), reporting(pat, 1, [(600, 0), (400, 9)]))
    _ = simulate(() => same_call.post_call(entering))
    same_call.send(entering)
    expect books(cy) == "pot 97080, Pat 0, ann 972, bo 948, cy 1000"
    expect open_round(cy) == "day 2: bidding for 700"
  })
}

test "the allowance stops rising at the goal" {
  play(() => {
    pat = with_two_senders().pat
    _ = pat.send(Server.rounds.set_goal(calls.Edit.of(10_000, 1_200)))
    pat.send(reporting(pat, 1, [(600, 0), (400, 0)]))
    expect open_round(pat) == "day 2: bidding for 1200"
  })
}

test "a share is paid even if the pot was empty" {
  play(() => {
    pat = with_two_senders().pat
    pat.send(Server.credits.grant([id_of(pat, "admin")], 97_080))
    pat.send(reporting(pat, 1, [(600, 0), (400, 9)]))
    expect books(pat) == "pot 0, Pat 97080, ann 972, bo 948, cy 1000"
  })
}

test "if every list is dirty, the deposits go to the pot" {
  play(() => {
    pat = with_two_senders().pat
    pat.send(reporting(pat, 1, [(600, 13), (400, 400)]))
    expect books(pat) == "pot 97130, Pat 0, ann 922, bo 948, cy 1000"
  })
}

test "a member who pledges every credit that there is can be charged and paid back" {
  play(() => {
    pat = signed_in("admin")
    pat.send(Server.rounds.start(1_000_000, 1_000_000))
    ann = funded("ann", 100_000)
    bid(ann, 1, 1_000_000, 5)
    pat.send(Server.rounds.close(1))
    expect books(pat) == "pot 10000, Pat 0, ann 40000+50000"
    (bounced, books_after, next) = each(
      (20_000, "pot 10000, Pat 0, ann 90000", "day 2: bidding for 1000000"),
      (20_001, "pot 60000, Pat 0, ann 40000", "day 2: bidding for 750000"),
    )
    pat.send(reporting(pat, 1, [(1_000_000, bounced)]))
    expect books(pat) == books_after and open_round(pat) == next
  })
}

test "results have to come from a postmaster, cover every winner, and be possible" {
  play(() => {
    Coop { pat, ann, .. } = with_two_senders()
    expect ann.send(reporting(pat, 1, [(600, 0), (400, 99)])) fails e and e.kind is :forbidden

    wrong_lines = "Enter one line for each of the day's winners."
    expect pat.send(reporting(pat, 1, [(600, 0)])) fails e and e.message == wrong_lines
    expect pat.send(reporting(pat, 1, [(600, 0), (400, 0), (0, 0)])) fails e
      and e.message == wrong_lines
    expect pat.send(reporting(pat, 1, [(600, 0), (401, 0)])) fails e and e.field == "lines[1].sent"
    expect pat.send(reporting(pat, 1, [(5, 6), (400, 0)])) fails e and e.field == "lines[0].bounced"
    expect open_round(pat) == "day 1: sending for 1000"
  })
}

test "a screen that's a day behind can't bid in, close or settle the new round" {
  play(() => {
    Coop { pat, ann, bo, .. } = with_two_senders()
    entering = reporting(pat, 1, [(600, 0), (400, 0)])
    pat.send(entering)
    bid(bo, 2, 100, 1)
    expect ann.send(placing(1, ordinary_order(100, 1))) fails e
      and e.message == "Bidding for day 1 has closed."
    expect pat.send(Server.rounds.close(1)) fails e and e.message.contains("already been closed")
    expect pat.send(entering) fails e and e.message.contains("already been entered")
    expect pat.send(Server.reports.enter(2, [])) fails e and e.message.starts_with("Close day 2")
    expect open_round(pat) == "day 2: bidding for 1500"
  })
}

// ## Through the page

test "the postmaster sees what her figures will do, and saves them once" with test_tabs {
  play(() => {
    Coop { pat, ann, .. } = with_two_senders()
    expect not ann.open_tab("/").is_visible("Enter results")
    tab = pat.open_tab("/")
    tab.click("Enter results")
    expect tab.value("Sent by bo") == "400" and tab.value("Bounced for bo") == ""
    tab.type("Bounced for ann", "3")
    tab.type("Bounced for bo", "8")
    expect tab.texts(css(".stats dd")) == ["50", "0", "0", "1,500"]
    tab.type("Sent by bo", "399")
    expect tab.texts(css("output")) == ["Clean 30 back, plus 20", "Dirty 20 lost"]
    expect tab.texts(css(".stats dd")) == ["30", "20", "0", "700"]

    tab.set_network(:lost_reply(1))
    tab.click("Save and open day 2")
    wait(45s)
    expect tab.address() == "/" and tab.texts(css(".reading strong")) == ["700"]
    expect books(pat) == "pot 97080, Pat 0, ann 972, bo 948, cy 1000"
  })
}

test "missing or impossible figures are explained, and nothing is saved" with test_tabs {
  play(() => {
    pat = with_two_senders().pat
    tab = pat.open_tab("/ramp/1/results")
    tab.type("Bounced for bo", "0")
    tab.click("Save and open day 2")
    expect tab.is_focused("Bounced for ann") and tab.count(css(".field-error")) == 1
    tab.type("Bounced for ann", "601")
    tab.click("Save and open day 2")
    expect tab.is_visible("That's more than they sent.") and tab.count(css(".stats")) == 0
    expect open_round(pat) == "day 1: sending for 1000"
  })
}

test "the results screen says when it can't be used, and takes a day with no mail" with test_tabs {
  play(() => {
    (pat, ann) = (started(), funded("ann", 1_000))
    bid(ann, 1, 600, 12)
    office = pat.open_tab("/ramp/1/results")
    expect office.is_visible("This round hasn't been closed yet.")
    pat.send(Server.rounds.close(1))
    tab = ann.open_tab("/ramp/1/results")
    expect tab.is_visible("Only a postmaster can enter results.")

    office.reload()
    office.type("Sent by ann", "0")
    office.type("Bounced for ann", "0")
    office.click("Save and open day 2")
    expect office.screen().contains("Day 1 had no mail, and the allowance stays at 1,000.")
    office.visit("/ramp/1/results")
    expect office.screen().contains("These results have already been entered.")

    tab.visit("/ramp/1")
    expect rows(tab, "placings")
      == ["ann News | 12 | 600 | 600 | 6 | 30 | 0 of 0 | Not sent 30 back"]
    expect books(ann) == "pot 99006, Pat 0, ann 994"
  })
}
