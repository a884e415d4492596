// The navigation bar, and the other links between the screens.
import test_tabs { BrowserTab, css }
import server/scenarios
import ./helpers/bidding { bid }
import ./helpers/warm_up { Coop, funded, reporting, started, with_two_senders }
import ./main { play }
import ./rounds

with scenarios, test_tabs

fn shows_bid_form(tab: BrowserTab) -> Bool {
  tab.address() == "/"
    and tab.is_visible("Seal bid")
    and tab.is_visible("You can bid for up to 1,000 messages.")
}

test "the Auction tab opens the bid form from every other screen" {
  play(() => {
    (pat, ann) = (started(), funded("ann", 1_000))
    (client, address) =
      each((ann, "/ramp"), (ann, "/credits"), (ann, "/rules"), (ann, "/account"), (pat, "/people"))
    tab = client.open_tab(address)
    tab.click("Auction")
    expect shows_bid_form(tab)
  })
}

test "the Tab key reaches the Auction tab" {
  play(() => {
    tab = started().open_tab("/rules")
    tab.focus(css(".brand"))
    tab.press("tab")
    expect tab.is_focused("Auction")
    tab.press("enter")
    expect shows_bid_form(tab)
  })
}

test "the Auction tab works in a phone's bottom bar" {
  play(() => {
    tab = started().open_tab("/rules")
    tab.resize(390, 800)
    expect tab.bounding_box("Auction").y > 700.0
    tab.tap("Auction")
    expect shows_bid_form(tab)
  })
}

// Each tab's label, its screen's address and that screen's heading.
const tabs: List<(Text, Text, Text)> = [
  ("Auction", "/", "Day 2"),
  ("Ramp", "/ramp", "The ramp"),
  ("Credits", "/credits", "Credits"),
  ("Rules", "/rules", "House rules"),
  ("People", "/people", "People"),
]

// A link whose address can't be made is drawn without one, and only complains when it's clicked.
test "on every screen, each link has an address, and each tab opens its own screen" {
  set_time_limit(2m)
  play(() => {
    Coop { pat, cy, .. } = with_two_senders()
    pat.send(reporting(pat, 1, [(600, 0), (400, 0)]))
    bid(cy, 2, 100, 1)
    if each(false, true) { pat.send(Server.rounds.close(2)) }

    tab = pat.open_tab("/")
    for screen in tabs.map(it => it.1) + ["/account", "/ramp/1", "/ramp/2", "/ramp/2/results"] {
      tab.visit(screen)
      expect tab.texts(css("a:not([href])")) == []
    }

    expect tab.texts(css(".shell > header nav a")) == tabs.map(it => it.0)
    for (label, address, heading) in tabs {
      tab.click(css(".shell > header nav a", text: label))
      expect tab.address() == address and tab.has_text(css("h1"), heading)
      expect tab.texts(css(".shell > header [aria-current]")) == [label]
    }
  })
}
