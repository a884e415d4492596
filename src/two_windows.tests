// Ann edits her bid in one window, while another saves a different one. All her bids are at 12.
import test_tabs { BrowserTab }
import server/scenarios { wait }
import ../share/orders { Order }
import ./helpers/bidding {
  bid, current_order, keep_bidding, ordinary_order, placing, stand, standing_order, withdrawing,
}
import ./helpers/reading { position }
import ./helpers/warm_up { close, funded, started }
import ./main { play }

with scenarios, test_tabs

// Saves the form, which is stopped to ask whose change to keep, answers, and saves it again.
fn save_choosing(tab: BrowserTab, choice: Str) {
  wait(20s)  // It hears of the other window's change.
  tab.click("Change bid")
  tab.click(choice)
  tab.click("Change bid")
  expect tab.is_visible("Sealed")
}

test "“Keep mine” keeps an ordinary bid that another window has made standing" {
  play(() => {
    (pat, ann) = (started(), funded("ann", 1_000))
    bid(ann, 1, 600, 12)
    (first, second) = (ann.open_tab("/"), ann.open_tab("/", browser: "phone"))
    first.type("Messages", "300")
    second.click(keep_bidding)
    second.type("Left to send", "5000")
    second.click("Change bid")

    (choice, saved, won) = each(
      ("Keep mine", "asks 300, pledges 51", "ann 300 for 3"),
      ("Use theirs", "asks 1000, pledges 170; 5000 left at 12", "ann 1000 for 10"),
    )
    save_choosing(first, choice)
    expect position(ann) == saved and close(pat, 1) == won
  })
}

test "“Keep mine” keeps a standing bid that another window has made ordinary" {
  play(() => {
    (_, ann) = (started(), funded("ann", 1_000))
    stand(ann, 1, 5_000, 12)
    (first, second) = (ann.open_tab("/"), ann.open_tab("/", browser: "phone"))
    first.type("Left to send", "3000")
    second.click(keep_bidding)
    second.type("Messages", "600")
    second.click("Change bid")
    save_choosing(first, "Keep mine")
    expect position(ann) == "asks 1000, pledges 170; 3000 left at 12"
  })
}

test "a window isn't warned of lost typing when another seals the number that it holds" {
  play(() => {
    (_, ann) = (started(), funded("ann", 1_000))
    stand(ann, 1, 300, 12)
    tab = ann.open_tab("/")
    tab.type("Left to send", "100")
    ann.send(withdrawing(ann, 1))
    wait(20s)
    tab.type("Credits per 100", "10")
    tab.type("Left to send", "400")
    tab.type("Left to send", "300")
    bid(ann, 1, 300, 12)
    wait(20s)
    expect tab.value("Messages") == "300"
    expect not tab.screen().contains("may not have been saved")
  })
}

// ## Every pair of sizes

data Sized { is_standing: Bool, number: Int }

fn Sized.field(self) -> Str {
  if @is_standing { "Left to send" } else { "Messages" }
}

fn Sized.order(self) -> Order {
  if @is_standing { standing_order(@number, 12) } else { ordinary_order(@number, 12) }
}

fn Sized.position(self) -> Text {
  asked = "asks {@number}, pledges {@number / 100 * 17}"
  if @is_standing { "{asked}; {@number} left at 12" } else { asked }
}

test "whichever kinds of bid meet, the one that's chosen is shown, and then saved" {
  set_time_limit(3m)
  play(() => {
    (_, ann) = (started(), funded("ann", 1_000))
    was = each(none, some(false), some(true)).map(is_standing => Sized { is_standing, number: 600 })
    mine = Sized { is_standing: each(false, true), number: 300 }
    theirs = Sized { is_standing: each(false, true), number: 800 }
    if was is some(it) {
      _ = ann.send(placing(1, it.order(), was: current_order(ann)))
    }

    tab = ann.open_tab("/")
    tab.type("Mailing", "News")
    tab.type("Credits per 100", "12")
    if mine.is_standing != tab.is_checked(keep_bidding) { tab.click(keep_bidding) }
    tab.type(mine.field(), "{mine.number}")

    // The other window's change may only be heard of once this one's has been refused.
    is_late = each(false, true)
    if is_late {
      tab.set_network(:late_request(2s))
      tab.click(if was is none { "Seal bid" } else { "Change bid" })
    }

    _ = ann.send(placing(1, theirs.order(), was: current_order(ann)))
    wait(20s)
    tab.set_network(:ok)
    tab.click("Change bid")
    expect position(ann) == theirs.position()

    (choice, chosen) = each(("Keep mine", mine), ("Use theirs", theirs))
    tab.click(choice)
    expect tab.is_checked(keep_bidding) == chosen.is_standing
    expect tab.value(chosen.field()) == "{chosen.number}"
    tab.click("Change bid")
    expect position(ann) == chosen.position() and tab.is_visible("Sealed")
  })
}
