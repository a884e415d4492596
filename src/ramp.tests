import test_tabs { BrowserTab, css }
import server/scenarios
import ./helpers/accounts { joined }
import ./helpers/bidding { bid }
import ./helpers/reading { rows }
import ./helpers/warm_up { Coop, reporting, with_two_senders }
import ./main { play }
import ./rounds

with scenarios

// The allowance goes from 1,000 up to 1,500, and then down to 1,100 for day 3, which is open.
fn after_two_days() -> Coop {
  coop = with_two_senders()
  coop.pat.send(reporting(coop.pat, 1, [(600, 3), (300, 1)]))
  bid(coop.cy, 2, 1_200, 3)
  coop.pat.send(Server.rounds.close(2))
  coop.pat.send(reporting(coop.pat, 2, [(1_200, 90)]))
  coop
}

// The style that places this part of each day's column.
fn placements(tab: BrowserTab, part: Str) -> List<Text> {
  [1, 2, 3].map(day => tab.attribute(css("[href='/ramp/{day}'] > {part}"), "style") else "")
}

test "the chart and the table show each day's allowance and what was sent" with test_tabs {
  play(() => {
    tab = after_two_days().bo.open_tab("/ramp")
    expect tab.texts(css(".progress strong, .progress span"))
      == ["11% of full volume", "1,100 of 10,000 messages a day"]
    expect tab.texts(css(".level span")) == ["0", "500", "1,000", "1,500", "2,000"]
    expect tab.attribute(css(".plot polyline"), "points") == "1,1000 3,500 5,900"
    expect placements(tab, ".dot") == ["bottom: 50%;", "bottom: 75%;", "bottom: 55%;"]
    expect placements(tab, ".bar") == ["height: 45%;", "height: 60%;", "height: 0%;"]
    expect tab.count(css("[href='/ramp/1'] > .dot.clean, [href='/ramp/2'] > .dot.dirty")) == 2
    expect tab.is_visible("Day 2: 1,500 allowed, 1,200 sent, 90 bounced")
    expect rows(tab, "days") == [
      "Day 3 | 1,100 | – | – | – | Bidding",
      "Day 2 | 1,500 | 1 | 1,200 | 90 | Dirty",
      "Day 1 | 1,000 | 8 | 900 | 4 | Clean",
    ]
    expect not tab.is_visible("Change the goal")
  })
}

test "a bidder is told how the last day went, and its price" with test_tabs {
  play(() => {
    tab = after_two_days().bo.open_tab("/")
    expect tab.has_text(
      css(".recap"),
      "Day 2 had a dirty list, so the allowance fell from 1,500 to 1,100. Room sold for 1 credit per 100.",
    )
  })
}

test "the postmaster lowers the goal, and the chart shows it" with test_tabs {
  play(() => {
    tab = after_two_days().pat.open_tab("/ramp")
    tab.click("Change the goal")
    tab.type("Messages a day", "1600")
    tab.click("Save")
    expect tab.is_visible("68% of full volume")
      and tab.attribute(css(".goal"), "style") == "bottom: 80%;"
  })
}

test "there's no chart before the first day" with test_tabs {
  play(() => {
    expect joined("ann")
      .open_tab("/ramp")
      .is_visible("The chart begins when the postmaster opens day 1.")
  })
}
