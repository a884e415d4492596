// The bounces that a winner is told they're allowed. Ann has a standing bid at 10.
import test_tabs { BrowserTab, css }
import server/scenarios
import ./days
import ./helpers/bidding { bid, stand }
import ./helpers/reading { books, inbox }
import ./helpers/warm_up { close_and_mail, funded, reporting, started }
import ./main { play }

with scenarios, test_tabs

const rule = "A list is dirty if over 2% of what's actually sent bounces."

// What the one mail in this inbox says of bounces.
fn told_by(mails: [Text]) -> List<Text> {
  expect mails.size == 1
  mails[0].lines().filter(it => it.lower_ascii().contains("bounces")).map(it => Text(it))
}

// The same for a winner's page, in the form that the mail has.
fn told_on(tab: BrowserTab) -> List<Text> {
  figures = tab.texts(css(".own dd"))
  var told = List<Text>()
  for i, label in tab.texts(css(".own dt")) {
    if label.starts_with("Bounces") { told.push("{label}: {figures[i]}") }
  }

  told + tab.texts(css(".own + p"))
}

test "a winner with less left than they won is told the bounces for that too" {
  play(() => {
    (pat, ann) = (started(), funded("ann", 1_000))
    stand(ann, 1, 2_350, 10)
    first: List<Text> = ["Bounces allowed, if you send them all: 20", rule]
    expect told_by(inbox("ann", close_and_mail(pat, 1))) == first
      and told_on(ann.open_tab("/")) == first

    pat.send(reporting(pat, 1, [(1_000, 0)]))
    since = close_and_mail(pat, 2)
    second: List<Text> = [
      "Bounces allowed, if you send them all: 28",
      "Bounces allowed, if you send the 1,350 that you have left: 27",
      rule,
    ]
    expect told_by(inbox("ann", since)) == second and told_on(ann.open_tab("/")) == second
    expect told_by(inbox("admin", since)) == [second[0], rule]
    expect since.places_reached("1,350") == [:mail("ann@example.com")]
    expect not pat.open_tab("/").screen().contains("1,350")

    expect books(ann) == "pot 99024, Pat 0, ann 906+70"
    (bounced, after) = each((27, "pot 99024, Pat 0, ann 976"), (28, "pot 99094, Pat 0, ann 906"))
    pat.send(reporting(pat, 2, [(1_350, bounced)]))
    expect books(ann) == after
  })
}

test "the second figure may be 0, and there's none if what's left fills the room" {
  play(() => {
    (pat, ann) = (started(), funded("ann", 1_000))
    (left, told): (Int, List<Text>) = each(
      (
        49,
        [
          "Bounces allowed, if you send them all: 2",
          "Bounces allowed, if you send the 49 that you have left: 0",
          rule,
        ],
      ),
      (600, ["Bounces allowed, if you send them all: 12", rule]),
    )
    stand(ann, 1, left, 10)
    expect told_by(inbox("ann", close_and_mail(pat, 1))) == told
      and told_on(ann.open_tab("/")) == told
  })
}

test "the page that a mail links to gives the 2% rule, and a stop takes the second figure away" {
  play(() => {
    (pat, ann) = (started(), funded("ann", 1_000))
    stand(ann, 1, 49, 10)
    _ = close_and_mail(pat, 1)
    tab = ann.open_tab("/ramp/1")
    told: List<Text> = ["Bounces allowed, if you send them all: 2", rule]
    expect told_on(tab) == told
    tab.click("Auction")
    tab.click("Stop bidding")
    expect told_on(tab) == told
  })
}

type Left = Int where 1 <= it <= 1_200

// The results are the judge. A rival's higher bid may cut her short.
test "the lowest figure that a winner is told is the most that keeps their deposit" (
  left: Left,
  has_rival: Bool,
  is_one_over: Bool,
) {
  set_time_limit(3m)
  play(() => {
    (pat, ann) = (started(), funded("ann", 1_000))
    stand(ann, 1, left, 10)
    if has_rival { bid(funded("bo", 1_000), 1, 300, 11) }

    told = told_by(inbox("ann", close_and_mail(pat, 1)))
    expect told_on(ann.open_tab("/")) == told
    lowest = told.filter_map(it => it.cut_last(' ').1?.to_int()).min() else panic("there's one")
    mine = pat.send(Server.days.one(1)).placings.last() else panic("she has bid")
    hers = (min(left, mine.awarded), if is_one_over { lowest + 1 } else { lowest })
    pat.send(reporting(pat, 1, if has_rival { [(300, 0), hers] } else { [hers] }))
    expect pat.send(Server.days.one(1)).placings.last()?.outcome?.refund
      == if is_one_over { 0 } else { mine.deposit }
  })
}
