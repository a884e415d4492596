import tasks
import test_tabs { BrowserTab, css }
import server/scenarios { anonymous, becomes_true, wait }
import ./credits
import ./days
import ./helpers/accounts { id_of, sign_in_by_form, signed_in }
import ./helpers/bidding { bid, current_order, ordinary_order, placing }
import ./helpers/reading { books }
import ./helpers/warm_up { close, funded, reporting, started }
import ./main { Lag, play }
import ./people
import ./rounds

with scenarios

test "a bid may pledge a member's whole balance, counting the deposit, and no more" {
  play(() => {
    (_, ann) = (started(), funded("ann", 100))
    expect ann.send(placing(1, ordinary_order(500, 16))) fails e
      and e.message == "That bid pledges 105 credits, and you have 100."
    bid(ann, 1, 500, 15)
    expect ann.send(Server.credits.give_back(1)) fails e
      and e.message == "You can spare only 0 credits."
    expect books(ann) == "pot 99900, Pat 0, ann 100"
  })
}

test "a bid may ask for the whole of its day's allowance, and no more" {
  play(() => {
    (pat, ann) = (started(), funded("ann", 1_000))
    expect ann.send(placing(1, ordinary_order(1_100, 50))) fails e
      and e.message == "Day 1 has room for only 1,000 messages."
    expect ann.send(Server.bids.count()) == 0
    bid(ann, 1, 1_000, 50)
    pat.send(Server.rounds.close(1))
    expect ann.send(Server.days.one(1)).price == 1
    expect books(ann) == "pot 99010, Pat 0, ann 940+50"

    // She can't afford the change either, but it's the room that she's told about.
    pat.send(reporting(pat, 1, [(1_000, 0)]))
    bid(ann, 2, 1_500, 10)
    expect ann.send(placing(2, ordinary_order(1_600, 100), was: current_order(ann))) fails e
      and e.message == "Day 2 has room for only 1,500 messages."
  })
}

test "a change that asks for too much leaves the earlier bid, and its place in a tie" {
  play(() => {
    (pat, bo, ann) = (started(), funded("bo", 1_000), funded("ann", 1_000))
    bid(ann, 1, 600, 8)
    wait(1s)
    bid(bo, 1, 600, 8)
    wait(1s)
    expect ann.send(placing(1, ordinary_order(1_100, 8), was: current_order(ann))) fails e
      and e.message == "Day 1 has room for only 1,000 messages."
    expect close(pat, 1) == "ann 600 for 48, bo 400 for 32"
  })
}

test "nobody can bid for a day that hasn't opened, or without signing in" {
  play(() => {
    ann = funded("ann", 100)
    expect ann.send(placing(0, ordinary_order(100, 1))) fails e and e.kind is :invalid
    _ = started()
    expect ann.send(placing(2, ordinary_order(100, 1))) fails e
      and e.message == "Bidding for day 2 hasn't opened."
    expect anonymous().send(placing(1, ordinary_order(100, 1))) fails e and e.kind is :signed_out
  })
}

test "of several windows that spend the same credits at once, only one succeeds" (lags: [Lag; 4]) {
  set_time_limit(2m)
  play(() => {
    (_, ann) = (started(), funded("ann", 100))
    simulate(only: [], () => {
      replies = tasks.map_index(4, window => {
        wait(1ms * lags[window])
        if window % 2 == 0 {
          ann.post_call(placing(1, ordinary_order(500, 10 + window)))
        } else {
          ann.post_call(Server.credits.give_back(60))
        }
      })

      expect replies.count(reply => reply.status() == 200) == 1
    })
  })
}

test "a leaver's bid stands, and their credits can't be taken from under it" {
  play(() => {
    (pat, ann) = (started(), funded("ann", 100))
    bid(ann, 1, 100, 1)
    pat.send(Server.people.set_disabled(id_of(pat, "ann"), true))
    expect pat.send(Server.credits.reclaim(id_of(pat, "ann"))) fails e
      and e.message.starts_with("Bids are sealed")
  })
}

test "trying to take back a member's credits doesn't tell the postmaster whether they've bid" {
  play(() => {
    (pat, ann, _) = (started(), funded("ann", 100), funded("bo", 100))
    bid(ann, 1, 100, 1)
    answers = ["ann", "bo"].map(name => {
      pat.send(Server.people.set_disabled(id_of(pat, name), true))
      pat.post_call(Server.credits.reclaim(id_of(pat, name))).status()
    })

    expect answers[0] == answers[1]
  })
}

// ## Through the page

fn fill_in(tab: BrowserTab, messages: Str, price: Str) {
  tab.type("Mailing", "Seed swap news")
  tab.type("Messages", messages)
  tab.type("Credits per 100", price)
}

test "a member seals, changes and withdraws a bid, and the others only see a count" with test_tabs {
  play(() => {
    (pat, ann) = (started().open_tab("/"), funded("ann", 1_000).open_tab("/"))
    expect ann.texts(css(".reading strong")) == ["1,000"] and ann.is_visible("No bids yet")
    fill_in(ann, "600", "12")
    expect ann.texts(css(".tally dd")) == ["72", "30", "102 of your 1,000 credits"]
    ann.click("Seal bid")
    expect ann.is_visible("Sealed")
      and ann.attribute(css(".band"), "stroke-dasharray") == "60.00 200"
    expect becomes_true(15s, () => pat.is_visible("1 sealed bid"))
    expect pat.count(css(".band")) == 0 and pat.value("Mailing") == ""

    ann.type("Messages", "300")
    expect ann.is_visible("Still sealed: 600 at 12")
    ann.click("Change bid")
    ann.reload()
    expect ann.texts(css(".tally dd")) == ["36", "15", "51 of your 1,000 credits"]
    ann.click("Withdraw")
    expect ann.is_visible("No bids yet") and ann.value("Messages") == ""
  })
}

test "a bid that's too dear is explained, and what was typed stays" with test_tabs {
  play(() => {
    (_, tab) = (started(), funded("ann", 100).open_tab("/"))
    fill_in(tab, "600", "12")
    tab.click("Seal bid")
    expect tab.is_visible("That bid pledges 102 credits, and you have 100.")
    expect tab.value("Messages") == "600" and tab.is_visible("No bids yet")
  })
}

test "the form shows the day's limit, and explains a bid that's over it" with test_tabs {
  play(() => {
    (pat, tab) = (started(), funded("ann", 1_000).open_tab("/"))
    expect tab.is_visible("You can bid for up to 1,000 messages.")
    fill_in(tab, "1100", "50")
    expect tab.count(css("#bid-limit.danger")) == 1
    tab.click("Seal bid")
    expect tab.is_visible("Day 1 has room for only 1,000 messages.")
    expect tab.value("Messages") == "1100" and tab.is_visible("No bids yet")
    tab.type("Messages", "1000")
    expect tab.count(css("#bid-limit.danger")) == 0
    tab.click("Seal bid")
    expect tab.is_visible("Sealed")

    pat.send(Server.rounds.close(1))
    pat.send(reporting(pat, 1, [(1_000, 0)]))
    expect becomes_true(15s, () => tab.is_visible("You can bid for up to 1,500 messages."))
    tab.click("Rules")
    expect tab.screen().contains("up to the day's allowance")
  })
}

test "a late bid from a second window doesn't add to the first, or replace it" with test_tabs {
  play(() => {
    (_, ann) = (started(), funded("ann", 110))
    (laptop, phone) = (ann.open_tab("/"), ann.open_tab("/", browser: "phone"))
    fill_in(laptop, "600", "12")
    fill_in(phone, "500", "15")
    phone.set_network(:late_request(2s))
    phone.click("Seal bid")
    laptop.click("Seal bid")
    wait(20s)
    expect ann.send(Server.bids.mine()).bid?.messages == 600
    expect phone.is_visible("1 sealed bid") and phone.is_visible("Still sealed: 600 at 12")
  })
}

test "a bid is sealed once, whatever the network does" with test_tabs {
  play(() => {
    (_, tab) = (started(), funded("ann", 110).open_tab("/"))
    fill_in(tab, "600", "12")
    tab.set_network(each(:lost_request(1), :lost_reply(1), :repeat(5s)))
    tab.click("Seal bid")
    wait(45s)
    expect tab.is_visible("Sealed")
      and tab.is_visible("1 sealed bid")
      and tab.count(css(".form-error")) == 0
  })
}

test "typing outlasts a session that ends, and is sealed after signing in again" with test_tabs {
  play(() => {
    (pat, tab) = (started(), funded("ann", 1_000).open_tab("/"))
    tab.type("Mailing", "News")
    tab.type("Messages", "300")
    tab.type("Credits per 100", "10")
    pat.send(Server.people.set_disabled(id_of(pat, "ann"), true))
    expect becomes_true(60s, () => tab.is_visible("Your session has ended."))

    pat.send(Server.people.set_disabled(id_of(pat, "ann"), false))
    sign_in_by_form(tab, "ann", "a-password")
    expect ["Mailing", "Messages", "Credits per 100"].map(it => tab.value(it))
      == ["News", "300", "10"]
    tab.click("Seal bid")
    expect tab.is_visible("Sealed") and tab.is_visible("45 of your 1,000 credits")
    expect signed_in("ann").send(Server.bids.mine()).bid?.pledge() == 45
  })
}
