import test_tabs { css }
import server/scenarios { becomes_true }
import ./helpers/reading { rows }
import ./helpers/warm_up { Coop, reporting, with_three_bids, with_two_senders }
import ./main { play }

with scenarios

test "closing the round fills everyone's gauge, highest bid first" with test_tabs {
  play(() => {
    coop = with_three_bids()
    (pat, bo) = (coop.pat.open_tab("/"), coop.bo.open_tab("/"))
    expect not bo.is_visible("Close the round")
    pat.click("Close the round")
    pat.click("Open the bids")

    expect becomes_true(15s, () => bo.is_visible("You won room for 400 messages"))
    expect bo.texts(css(".own dd")) == ["32", "20", "8"]
    expect bo.texts(css(".floor .figures dd")) == ["8", "1,600", "80", "50"]
    expect bo.texts(css(".floor .legend li")) == ["ann 600", "bo 400"]
    expect bo.texts(css(".reading > *")) == ["1,000", "of 1,000 awarded"]
    expect bo.count(css(".band")) == 2
    expect bo.attribute(css(".band.rank-1"), "stroke-dasharray") == "60.00 200"
    expect bo.attribute(css(".band.rank-2"), "stroke-dasharray") == "40.00 200"
    expect bo.attribute(css(".band.rank-2"), "stroke-dashoffset") == "-60.00"
    expect rows(bo, "placings") == [
      "ann Spring news | 12 | 600 | 600 | 48 | 30 | Filled",
      "bo News | 8 | 700 | 400 | 32 | 20 | Partly filled",
      "cy News | 4 | 300 | 0 | 0 | 0 | No room",
    ]
  })
}

test "a day's record shows what became of each deposit" with test_tabs {
  play(() => {
    Coop { pat, ann, bo, .. } = with_two_senders()
    pat.send(reporting(pat, 1, [(550, 2), (400, 9)]))
    tab = ann.open_tab("/ramp/1")
    expect tab.texts(css(".own dd")) == ["48", "30", "20"] and tab.is_visible("Deposit returned")
    expect rows(tab, "placings") == [
      "ann Spring news | 12 | 600 | 600 | 48 | 30 | 2 of 550 | Clean 30 back, plus 20",
      "bo News | 8 | 700 | 400 | 32 | 20 | 9 of 400 | Dirty 20 lost",
      "cy News | 4 | 300 | 0 | 0 | 0 | – | No room",
    ]

    expect bo.open_tab("/ramp/1").is_visible("Deposit lost")
    tab.click("Day 2")
    expect tab.is_visible("The bids for these 700 messages are still sealed.")
    tab.visit("/ramp/3")
    expect tab.is_visible("The warm-up has no day 3 yet.")
  })
}

test "someone who didn't bid is told what happens next" with test_tabs {
  play(() => {
    pat = with_two_senders().pat
    tab = pat.open_tab("/")
    expect tab.screen().contains("enters their results, bidding opens for day 2")
    pat.send(reporting(pat, 1, [(600, 0), (400, 0)]))
    tab.visit("/ramp/1")
    expect tab.is_visible("You didn't bid on this day")
    expect tab.screen().contains("the warm-up has moved on")
      and not tab.screen().contains("opens for")
    tab.click("Auction page")
    expect tab.is_visible("Seal bid")
  })
}
