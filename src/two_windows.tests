// Ann edits her bid in one window, while another saves a different one. All her bids are at 12.
import test_tabs { BrowserTab, css }
import server/scenarios { wait }
import ./bids { bid }
import ./credits { funded }
import ./main { play }
import ./rounds { started }
import ./standing_bids { close, keep_bidding, position, stand }

with scenarios, test_tabs

// Saves the form, which is stopped to ask whose change to keep, answers, and saves it again.
fn save_choosing(tab: BrowserTab, choice: Str) {
  wait(20s)  // It hears of the other window's change.
  tab.click("Change bid")
  tab.click(choice)
  tab.click("Change bid")
  expect tab.is_visible("Sealed")
}

test "“Keep mine” keeps an ordinary bid that another window has made standing" {
  play(() => {
    (pat, ann) = (started(), funded("ann", 1_000))
    bid(ann, 1, 600, 12)
    (first, second) = (ann.open_tab("/"), ann.open_tab("/", browser: "phone"))
    first.type("Messages", "300")
    second.click(keep_bidding)
    second.type("Left to send", "5000")
    second.click("Change bid")

    (choice, saved, won) = each(
      ("Keep mine", "asks 300, pledges 51", "ann 300 for 3"),
      ("Use theirs", "asks 1000, pledges 170; 5000 left", "ann 1000 for 10"),
    )
    save_choosing(first, choice)
    expect position(ann) == saved and close(pat, 1) == won
  })
}

test "“Keep mine” keeps a standing bid that another window has made ordinary" {
  play(() => {
    (_, ann) = (started(), funded("ann", 1_000))
    stand(ann, 1, 5_000, 12)
    (first, second) = (ann.open_tab("/"), ann.open_tab("/", browser: "phone"))
    first.type("Left to send", "3000")
    second.click(keep_bidding)
    second.type("Messages", "600")
    second.click("Change bid")
    save_choosing(first, "Keep mine")
    expect position(ann) == "asks 1000, pledges 170; 3000 left"
  })
}
