// The example in README.md, step by step. Keep the two in step.
import test_tabs { BrowserTab, css, open_tab }
import server/scenarios { becomes_true, checkpoint }
import ./helpers/accounts { mailed_code, sign_in_by_form }
import ./helpers/reading { inbox, rows }
import ./main { play }

with scenarios, test_tabs

// Seals a bid, and returns the pledge that the form shows.
fn seal(tab: BrowserTab, mailing: Str, messages: Str, price: Str) -> Text {
  tab.type("Mailing", mailing)
  tab.type("Messages", messages)
  tab.type("Credits per 100", price)
  tab.click("Seal bid")
  tab.texts(css(".sum dd")).join("")
}

test "a first day goes as README.md says" {
  set_time_limit(2m)
  play(() => {
    (pat, since) = (open_tab("/"), checkpoint())
    sign_in_by_form(pat, "admin", "a-password")
    pat.click("People")
    pat.type("Their name", "Ann")
    pat.type("Their email", "ann@example.com")
    pat.click("Invite")

    ann = open_tab("/reset#{mailed_code("ann@example.com", since)}", browser: "private")
    ann.type("Password", "another-password")
    ann.click("Set password")
    ann.click("Sign in with it")
    sign_in_by_form(ann, "ann", "another-password")

    pat.click("Credits")
    pat.click("Grant credits")
    pat.click("Choose everyone")
    pat.type("Credits for each", "1000")
    pat.click("Grant")
    expect pat.texts(css(".stats dd"))[0] == "98,000"

    pat.click("Auction")
    pat.click("Open day 1")
    expect becomes_true(15s, () => ann.is_visible("Seal bid"))
    expect seal(ann, "Spring news", "600", "12") == "102 of your 1,000 credits"
    expect seal(pat, "Notices", "700", "8") == "91 of your 1,000 credits"
    expect pat.is_visible("2 sealed bids")

    closing = checkpoint()
    pat.click("Close the round")
    pat.click("Open the bids")
    expect rows(pat, "placings") == [
      "Ann Spring news | 12 | 600 | 600 | 48 | 30 | Filled",
      "Pat Notices | 8 | 700 | 400 | 32 | 20 | Partly filled",
    ]
    expect becomes_true(15s, () => inbox("ann", closing).size == 1)

    pat.click("Enter results")
    pat.type("Bounced for Ann", "3")
    pat.type("Bounced for Pat", "9")
    pat.click("Save and open day 2")
    expect pat.texts(css(".reading strong")) == ["700"]
    pat.click("Credits")
    expect rows(pat, "holders") == ["Ann | 972 | 0", "Pat | 948 | 0"]
    expect pat.texts(css(".stats dd"))[0] == "98,080"
  })
}
