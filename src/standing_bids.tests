// Standing bids, by way of the server's calls. Day 1 has room for 1,000 messages.
import calls { Edit }
import tasks
import test_tabs { BrowserTab, css }
import server/scenarios { Reply, TestClient, becomes_true, kill, start, wait }
import ../share/orders { Order }
import ./bids
import ./credits
import ./days
import ./helpers/accounts { id_of, signed_in }
import ./helpers/bidding {
  bid, current_order, keep_bidding, ordinary_order, placing, stand, standing_order, stopping,
  withdrawing,
}
import ./helpers/reading { books, position }
import ./helpers/warm_up { close, funded, reporting, started, with_ann_sending }
import ./main { Lag, play }
import ./people

with scenarios

// Enters the day's results, and describes the day that opens.
fn settle(pat: TestClient, day: Int, figures: [(Int, Int)]) -> Text {
  pat.send(reporting(pat, day, figures))
  "room for {pat.send(Server.days.one(day + 1)).allowance}, {pat.send(Server.bids.count())} sealed"
}

// ## Placing and changing

test "a standing bid may be for more than the allowance, and its day's bid is like any other" {
  play(() => {
    (pat, ann) = (started(), funded("ann", 1_000))
    stand(ann, 1, each(2_350, 1_000_000), 10, limit: each(none, some(1_000_000)))
    expect position(ann).starts_with("asks 1000, pledges 150; ")
    expect pat.send(Server.bids.count()) == 1 and position(pat) == ""
    expect ann.send(Server.credits.give_back(851)) fails e
      and e.message == "You can spare only 850 credits."
    expect close(pat, 1) == "ann 1000 for 10"
  })
}

test "one that can't pledge 100 messages is refused, and the earlier bid stays" {
  play(() => {
    (_, ann) = (started(), funded("ann", 104))
    stand(ann, 1, 5_000, 99)
    expect ann.send(placing(1, standing_order(4_000, 100), was: current_order(ann))) fails e
      and e.message == "Even 100 messages would pledge 105 credits, and you have 104."
    expect position(ann) == "asks 100, pledges 104; 5000 left at 99"
  })
}

// Saves a first bid whose size is this JSON, as any release's page would send it.
fn post_order(member: TestClient, size: Str) -> Reply {
  order = `{"mailing": "News", "price": 10` + size + "}"
  member.post("/_calls/bids/place", `{"day": 1, "change": {"now": ` + order + "}}")
}

test "an order is sent as it always was, and is refused if it has no size or both" {
  play(() => {
    (_, ann) = (started(), funded("ann", 100))
    expect ann.send(Server.bids.place(1, Edit<Order?>.of(none, none))) fails e
      and e.message == "Fill in your bid."

    (messages, plan) = (`, "messages": 300`, `, "plan": {"left": 500}`)
    for size in ["", messages + plan] {
      reply = post_order(ann, size)
      expect reply.status() == 400 and reply.contains("must have either messages or a plan")
      expect position(ann) == ""
    }

    (size, saved) =
      each((messages, "asks 300, pledges 45"), (plan, "asks 500, pledges 75; 500 left at 10"))
    expect post_order(ann, size).status() == 200 and position(ann) == saved
  })
}

test "a switch either way seals a bid anew, even if the day's bid is the same" {
  play(() => {
    (pat, ann, bo) = (started(), funded("ann", 1_000), funded("bo", 1_000))
    (ordinary, standing) = (ordinary_order(1_000, 8), standing_order(1_000, 8))
    (first, second, shown) = each(
      (copy ordinary, copy standing, "asks 1000, pledges 130; 1000 left at 8"),
      (copy standing, copy ordinary, "asks 1000, pledges 130"),
    )
    _ = ann.send(placing(1, first, was: current_order(ann)))
    stand(bo, 1, 1_000, 8)
    wait(1s)
    expect ann.send(placing(1, second, was: current_order(ann))) == second
      and position(ann) == shown
    expect close(pat, 1) == "bo 1000 for 80, ann 0 for 0"
  })
}

test "saving the same terms loses its place in a tie if a grant has changed the day's bid" {
  play(() => {
    (pat, ann, bo) = (started(), funded("ann", 80), funded("bo", 1_000))
    stand(ann, 1, 5_000, 5)
    stand(bo, 1, 5_000, 5)
    (granted, awards) =
      each((9, "ann 800 for 40, bo 200 for 10"), (10, "bo 1000 for 50, ann 0 for 0"))
    pat.send(Server.credits.grant([id_of(pat, "ann")], granted))
    stand(ann, 1, 5_000, 5)
    expect close(pat, 1) == awards
  })
}

test "a window that shows an ordinary bid can't replace a standing one" {
  play(() => {
    (_, ann) = (started(), funded("ann", 1_000))
    bid(ann, 1, 1_000, 10)
    late = placing(1, ordinary_order(500, 10), was: current_order(ann))
    stand(ann, 1, 2_350, 10)
    expect ann.send(late) fails e and e.code == "changed_elsewhere"
    expect position(ann) == "asks 1000, pledges 150; 2350 left at 10"
  })
}

// ## Stopping

test "stopping it during bidding withdraws the day's bid, and withdrawing that stops it" {
  play(() => {
    (_, ann) = (started(), funded("ann", 1_000))
    stand(ann, 1, 2_350, 10)
    ann.send(each(stopping(ann), withdrawing(ann, 1)))
    expect position(ann) == "" and ann.send(Server.bids.count()) == 0
  })
}

test "a late stop doesn't take away a bid that's been given other terms, or made ordinary" {
  play(() => {
    (_, ann) = (started(), funded("ann", 1_000))
    stand(ann, 1, 2_350, 10)
    late = stopping(ann)
    (order, why) = each(
      (standing_order(2_350, 11), "has changed since you saw it"),
      (ordinary_order(1_000, 10), "is an ordinary one now"),
    )
    _ = ann.send(placing(1, order, was: current_order(ann)))
    expect ann.send(late) fails e and e.message.contains(why)
    expect ann.send(Server.bids.count()) == 1
  })
}

test "after the close it pledges nothing, and can be stopped but not changed" {
  play(() => {
    (_, ann) = with_ann_sending()
    expect position(ann) == "2350 left at 10" and ann.send(Server.bids.count()) == 0
    expect ann.send(placing(1, standing_order(9_000, 10), was: current_order(ann))) fails e
      and e.message == "Bidding for day 1 has closed."
    ann.send(Server.credits.give_back(940))
    ann.send(stopping(ann))
    expect position(ann) == "" and books(ann) == "pot 99950, Pat 0, ann 0+50"
  })
}

test "once it's stopped, the award stands and the next day has no bid" {
  play(() => {
    (pat, ann) = with_ann_sending()
    ann.send(stopping(ann))
    expect ann.send(Server.days.one(1)).placings.map(it => it.awarded) == [1_000]
    expect settle(pat, 1, [(1_000, 0)]) == "room for 1500, 0 sealed" and position(ann) == ""
  })
}

test "a stop that races the results, or comes after them, leaves no bid" (lags: [Lag; 2]) {
  set_time_limit(2m)
  play(() => {
    (pat, ann) = with_ann_sending()
    (entering, stop) = (reporting(pat, 1, [(1_000, 0)]), stopping(ann))
    simulate(only: [], () => {
      statuses = tasks.map_index(2, i => {
        wait(1ms * lags[i])
        if i == 0 { pat.post_call(entering).status() } else { ann.post_call(stop).status() }
      })

      expect statuses == [200, 200] and pat.send(Server.days.current())?.number == 2
      expect position(ann) == "" and pat.send(Server.bids.count()) == 0
    })
  })
}

// ## Carrying on

test "it bids each day until it's all sent, through a restart" {
  play(() => {
    (pat, ann) = with_ann_sending()
    kill()
    start([])
    expect settle(pat, 1, [(1_000, 0)]) == "room for 1500, 1 sealed"
    expect position(ann) == "asks 1400, pledges 210; 1350 left at 10"
    expect close(pat, 2) == "ann 1400 for 14"
    expect settle(pat, 2, [(1_350, 0)]) == "room for 2200, 0 sealed"
    expect position(ann) == "all_sent with 0 left" and books(ann) == "pot 99024, Pat 0, ann 976"
  })
}

test "what was sent comes off once, even if the server crashes or its disk fails" {
  play(() => {
    (pat, ann) = with_ann_sending()
    (same_call, entering) =
      (pat.with_header("idempotency-key", "day-1"), reporting(pat, 1, [(1_000, 0)]))
    _ = simulate(() => same_call.post_call(entering))
    same_call.send(entering)
    expect position(ann) == "asks 1400, pledges 210; 1350 left at 10"
  })
}

test "it carries on after winning nothing, and only what was sent comes off" {
  play(() => {
    (pat, ann, bo) = (started(), funded("ann", 1_000), funded("bo", 1_000))
    stand(ann, 1, 2_000, 8, limit: 600)
    bid(bo, 1, 1_000, 9)
    expect close(pat, 1) == "bo 1000 for 80, ann 0 for 0"
    expect settle(pat, 1, [(1_000, 0)]) == "room for 1500, 1 sealed"
    expect position(ann) == "asks 600, pledges 78; 2000 left at 8, 600 a day"
    bid(bo, 2, 1_200, 8)
    expect close(pat, 2) == "ann 600 for 48, bo 900 for 72"
    expect settle(pat, 2, [(450, 0), (900, 0)]) == "room for 2200, 1 sealed"
    expect position(ann) == "asks 600, pledges 78; 1550 left at 8, 600 a day" and position(bo) == ""
  })
}

test "in a tie, it counts as sealed when its member last changed it" {
  play(() => {
    (pat, ann, bo) = (started(), funded("ann", 1_000), funded("bo", 1_000))
    stand(bo, 1, 5_000, 8)
    stand(ann, 1, 5_000, 8)
    expect close(pat, 1) == "bo 1000 for 80, ann 0 for 0"
    expect settle(pat, 1, [(1_000, 0)]) == "room for 1500, 2 sealed"
    expect position(ann) == "asks 1500, pledges 195; 5000 left at 8"
    expect position(bo) == "asks 1500, pledges 195; 4000 left at 8"
    (left, awards) =
      each((4_000, "bo 1500 for 120, ann 0 for 0"), (4_500, "ann 1500 for 120, bo 0 for 0"))
    stand(bo, 2, left, 8)
    expect close(pat, 2) == awards
  })
}

test "it asks for what the balance can pledge, and a grant only counts once it's saved again" {
  play(() => {
    (pat, ann, bo) = (started(), funded("ann", 200), funded("bo", 1_000))
    stand(ann, 1, 5_000, 20)
    expect position(ann) == "asks 800, pledges 200; 5000 left at 20"
    bid(bo, 1, 1_000, 15)
    expect close(pat, 1) == "ann 800 for 120, bo 200 for 30"
    _ = settle(pat, 1, [(800, 0), (200, 0)])
    expect ann.send(Server.bids.mine()).balance == 80
    expect position(ann) == "asks 300, pledges 75; 4200 left at 20"
    pat.send(Server.credits.grant([id_of(pat, "ann")], 100))
    expect position(ann) == "asks 300, pledges 75; 4200 left at 20"
    stand(ann, 2, 4_200, 20)
    expect position(ann) == "asks 700, pledges 175; 4200 left at 20"
  })
}

test "it ends for lack of credits, counting that day's refund and share" {
  play(() => {
    (pat, ann, bo) = (started(), funded("ann", each(110, 150)), funded("bo", 1_000))
    is_richer = ann.send(Server.bids.mine()).balance == 150
    stand(ann, 1, 5_000, 100)
    bid(bo, 1, 1_000, 90)
    expect close(pat, 1) == "ann 100 for 90, bo 900 for 810"
    if is_richer {
      // Her 55 credits, her deposit of 5 and Bo's of 45 are just enough.
      expect settle(pat, 1, [(100, 0), (900, 19)]) == "room for 700, 1 sealed"
      expect position(ann) == "asks 100, pledges 105; 4900 left at 100"
      return
    }

    expect settle(pat, 1, [(100, 0), (900, 0)]) == "room for 1500, 0 sealed"
    expect ann.send(placing(2, standing_order(4_900, 100), was: current_order(ann))) fails e
      and e.message == "Even 100 messages would pledge 105 credits, and you have 20."
    expect position(ann) == "no_credits with 4900 left"
  })
}

test "it ends for a dirty list, or if it won room and sent nothing" {
  play(() => {
    (pat, ann) = with_ann_sending()
    (figures, opened, shown) = each(
      ((1_000, 20), "room for 1500, 1 sealed", "asks 1400, pledges 210; 1350 left at 10"),
      ((1_000, 21), "room for 700, 0 sealed", "dirty_list with 1350 left"),
      ((0, 0), "room for 1000, 0 sealed", "nothing_sent with 2350 left"),
    )
    expect settle(pat, 1, [figures]) == opened and position(ann) == shown
  })
}

test "an ended one never restarts, and is shown until its member next bids" {
  play(() => {
    ((pat, ann), bo) = (with_ann_sending(), funded("bo", 1_000))
    late = stopping(ann)
    _ = settle(pat, 1, [(0, 0)])
    ann.send(late)
    bid(bo, 2, 100, 1)
    expect close(pat, 2) == "bo 100 for 1"
    expect settle(pat, 2, [(100, 0)]) == "room for 1100, 0 sealed"
    expect position(ann) == "nothing_sent with 2350 left"
    bid(ann, 3, 100, 1)
    expect position(ann) == "asks 100, pledges 6"
  })
}

test "it ends if its member is disabled, whose credits can be taken back after the close" {
  play(() => {
    (pat, _) = with_ann_sending()
    ann_id = id_of(pat, "ann")
    pat.send(Server.people.set_disabled(ann_id, true))
    pat.send(Server.credits.reclaim(ann_id))
    expect settle(pat, 1, [(1_000, 0)]) == "room for 1500, 0 sealed"
    expect books(pat) == "pot 99950, Pat 0, ann 50"
    pat.send(Server.people.set_disabled(ann_id, false))
    expect pat.send(Server.bids.count()) == 0
    expect position(signed_in("ann")) == "disabled with 1350 left"
  })
}

test "if its member is only disabled once a day has opened, that day's bid stands" {
  play(() => {
    (pat, _) = with_ann_sending()
    _ = settle(pat, 1, [(1_000, 0)])
    pat.send(Server.people.set_disabled(id_of(pat, "ann"), true))
    expect close(pat, 2) == "ann 1400 for 14"
    expect settle(pat, 2, [(1_000, 0)]) == "room for 2000, 0 sealed"
  })
}

// ## Through the page

fn terms_shown(tab: BrowserTab) -> List<Text> { tab.texts(css(".standing dd")) }

test "a member seals a standing bid, and sees it at every stage until it's sent" with test_tabs {
  play(() => {
    (pat, tab) = (started(), funded("ann", 1_000).open_tab("/"))
    tab.type("Mailing", "Seed swap")
    tab.type("Messages", "2350")
    tab.type("Credits per 100", "10")
    tab.click(keep_bidding)
    expect tab.value("Left to send") == "2350" and tab.screen().contains("they may infer it")
    expect tab.is_visible("On day 1 it would ask for 1,000 messages.")
    expect tab.texts(css(".tally dd")) == ["100", "50", "150 of your 1,000 credits"]
    tab.click("Seal bid")
    expect tab.is_visible("Sealed") and terms_shown(tab) == ["2,350", "10", "None"]

    _ = close(pat, 1)
    expect becomes_true(15s, () => tab.is_visible("You won room for 1,000 messages"))
    expect tab.is_visible("Your standing bid for “Seed swap”")
    expect terms_shown(tab) == ["2,350", "10", "None"]
    expect not pat.open_tab("/").screen().contains("standing")

    _ = settle(pat, 1, [(1_000, 0)])
    expect becomes_true(15s, () => tab.is_visible("On day 2 it asks for 1,400 messages."))
    expect terms_shown(tab) == ["1,350", "10", "None"] and tab.value("Left to send") == "1350"
    expect tab.is_visible("Sealed") and tab.is_visible("1 sealed bid")

    _ = close(pat, 2)
    _ = settle(pat, 2, [(1_350, 0)])
    ended = "Your standing bid for “Seed swap” ended because it's all sent, with nothing left."
    expect becomes_true(15s, () => tab.is_visible(ended))
    expect terms_shown(tab).is_empty() and not tab.is_checked(keep_bidding)
  })
}

test "a member switches between the two kinds, and stops a standing bid" with test_tabs {
  play(() => {
    (_, ann) = (started(), funded("ann", 1_000))
    bid(ann, 1, 900, 10)
    tab = ann.open_tab("/")
    tab.click(keep_bidding)
    expect tab.is_visible("Still sealed: 900 at 10")
    tab.type("Daily limit (optional)", "650")
    tab.click("Change bid")
    expect tab.is_visible("Enter a multiple of 100, from 100 to 1,000,000.")
    tab.type("Daily limit (optional)", "600")
    tab.click("Change bid")
    expect position(ann) == "asks 600, pledges 90; 900 left at 10, 600 a day"
    expect tab.is_visible("Sealed") and terms_shown(tab) == ["900", "10", "600"]

    if each(false, true) {
      tab.click("Stop bidding")
      expect position(ann) == "" and tab.is_visible("No bids yet")
    } else {
      tab.click(keep_bidding)
      tab.click("Change bid")
      expect position(ann) == "asks 900, pledges 135" and tab.is_visible("Sealed")
    }

    expect terms_shown(tab).is_empty()
  })
}

test "the form checks the number by the kind of bid that's chosen" with test_tabs {
  play(() => {
    (_, ann) = (started(), funded("ann", 1_000))
    tab = ann.open_tab("/")
    tab.type("Mailing", "News")
    tab.type("Credits per 100", "10")
    tab.type("Messages", "250")
    tab.click(keep_bidding)
    tab.type("Left to send", each("0", "1000001"))
    tab.click("Seal bid")
    expect tab.is_visible("Enter a whole number from 1 to 1,000,000.")
    tab.type("Left to send", "250")
    tab.click(keep_bidding)
    tab.click("Seal bid")
    expect tab.is_visible("Enter a multiple of 100, from 100 to 1,000,000.")
    tab.click(keep_bidding)
    tab.click("Seal bid")
    expect position(ann) == "asks 300, pledges 45; 250 left at 10"
  })
}

test "a first bid's typing lasts through a reload, and a daily limit through a switch"
    with test_tabs {
  play(() => {
    (_, ann) = (started(), funded("ann", 1_000))
    tab = ann.open_tab("/")
    tab.type("Mailing", "News")
    tab.type("Messages", "300")
    tab.type("Credits per 100", "10")
    wait(3s)
    tab.reload()
    tab.click("Seal bid")
    expect position(ann) == "asks 300, pledges 45"

    // The form is blank again once the bid is withdrawn.
    tab.click("Withdraw")
    tab.type("Mailing", "News")
    tab.type("Messages", "400")
    tab.type("Credits per 100", "10")
    expect tab.texts(css(".tally dd")) == ["40", "20", "60 of your 1,000 credits"]
    tab.click(keep_bidding)
    tab.type("Daily limit (optional)", "200")
    for _ in 0..2 { tab.click(keep_bidding) }
    tab.click("Seal bid")
    expect position(ann) == "asks 200, pledges 30; 400 left at 10, 200 a day"
  })
}

test "the form shows what a grant would add, and when credits are too few" with test_tabs {
  play(() => {
    (pat, ann) = (started(), funded("ann", 80))
    stand(ann, 1, 4_200, 20)
    pat.send(Server.credits.grant([id_of(pat, "ann")], 100))
    tab = ann.open_tab("/")
    expect tab.is_visible("Still sealed: 300 at 20")
    expect tab.screen().contains("Its bid for day 1 is sealed, for 300 messages.")
    expect tab.is_visible("On day 1 it would ask for 700 messages.")
    tab.click("Change bid")
    expect tab.is_visible("Sealed") and position(ann) == "asks 700, pledges 175; 4200 left at 20"
    tab.type("Credits per 100", "176")
    expect tab.is_visible("You can't pledge even 100 messages at that price.")
  })
}

test "a member stops a standing bid after the close, and keeps their room" with test_tabs {
  play(() => {
    (pat, ann) = with_ann_sending()
    tab = ann.open_tab("/")
    tab.click("Stop bidding")
    expect terms_shown(tab).is_empty() and tab.is_visible("You won room for 1,000 messages")
    expect settle(pat, 1, [(1_000, 0)]) == "room for 1500, 0 sealed"
  })
}

test "a member is shown why it ended and what was left, at either stage" with test_tabs {
  play(() => {
    (pat, ann) = with_ann_sending()
    (figures, why) = each(
      ((1_000, 21), "its list was dirty, with 1,350 messages left."),
      ((0, 0), "it won room and nothing was sent, with 2,350 messages left."),
    )
    _ = settle(pat, 1, [figures])
    (tab, notice) = (ann.open_tab("/"), "Your standing bid for “News” ended because {why}")
    expect tab.is_visible(notice)
    bid(funded("bo", 100), 2, 100, 1)
    _ = close(pat, 2)
    expect becomes_true(15s, () => tab.is_visible("You didn't bid on this day"))
    expect tab.is_visible(notice)
  })
}

test "a member who gives back too much is shown that it ended for lack of credits" with test_tabs {
  play(() => {
    (pat, ann, price) = (started(), funded("ann", 1_000), each(60, 10))
    stand(ann, 1, 2_350, price)
    expect close(pat, 1) == "ann 1000 for 10"
    ann.send(Server.credits.give_back(940))
    _ = settle(pat, 1, [(1_000, 0)])
    expect books(ann) == "pot 99950, Pat 0, ann 50"
    expect ann.open_tab("/").is_visible(
      if price == 60 {
        "Your standing bid for “News” ended because you lacked the credits to pledge 100 messages, with 1,350 messages left."
      } else {
        "On day 2 it asks for 300 messages."
      }
    )
  })
}

test "a member who was disabled at the results is shown that it ended for that" with test_tabs {
  play(() => {
    (pat, _) = with_ann_sending()
    pat.send(Server.people.set_disabled(id_of(pat, "ann"), true))
    _ = settle(pat, 1, [(1_000, 0)])
    pat.send(Server.people.set_disabled(id_of(pat, "ann"), false))
    expect signed_in("ann")
      .open_tab("/")
      .is_visible(
        "Your standing bid for “News” ended because your account was disabled, with 1,350 messages left."
      )
  })
}

test "the house rules explain standing bids" with test_tabs {
  play(() => {
    tab = funded("ann", 1).open_tab("/rules")
    expect tab.is_visible("Bid once for a whole mailing") and tab.count(css(".rules li")) == 4 + 5
  })
}
