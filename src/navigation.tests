// The navigation bar, and the other links between the screens.
import test_tabs { BrowserTab, css }
import server/scenarios
import ./credits { funded }
import ./main { play }
import ./rounds { started }

with scenarios, test_tabs

fn shows_bid_form(tab: BrowserTab) -> Bool {
  tab.address() == "/"
    and tab.is_visible("Seal bid")
    and tab.is_visible("You can bid for up to 1,000 messages.")
}

test "the Auction tab opens the bid form from every other screen" {
  play(() => {
    (pat, ann) = (started(), funded("ann", 1_000))
    (client, address) =
      each((ann, "/ramp"), (ann, "/credits"), (ann, "/rules"), (ann, "/account"), (pat, "/people"))
    tab = client.open_tab(address)
    tab.click("Auction")
    expect shows_bid_form(tab)
  })
}

test "the Tab key reaches the Auction tab" {
  play(() => {
    tab = started().open_tab("/rules")
    tab.focus(css(".brand"))
    tab.press("tab")
    expect tab.is_focused("Auction")
    tab.press("enter")
    expect shows_bid_form(tab)
  })
}

test "the Auction tab works in a phone's bottom bar" {
  play(() => {
    tab = started().open_tab("/rules")
    tab.resize(390, 800)
    expect tab.bounding_box("Auction").y > 700.0
    tab.tap("Auction")
    expect shows_bid_form(tab)
  })
}
