// Helpers that read back what someone is shown or mailed, as text that a test can compare.
import test_tabs { BrowserTab, css }
import extra/data_table { Query }
import server/scenarios { Checkpoint, TestClient }
import ../bids
import ../credits { Holdings }
import ../days
import ../statement

// Describes where every credit is, as in "pot 99000, Pat 0, ann 950+50".
pub fn books(member: TestClient) -> Text {
  Holdings { pot, holders } = member.send(Server.credits.holdings())
  var text = "pot {pot}"
  for holder in holders {
    text.add(", {holder.name} {holder.balance}")
    if holder.deposit > 0 { text.add("+{holder.deposit}") }
  }

  text
}

// The whole ledger, newest first, with lines such as "ann grant 1000" and "ann hold 30 on day 1".
pub fn ledger_of(member: TestClient) -> List<Text> {
  var lines = List<Text>(), page = 1
  loop {
    found = member.send(Server.statement.lines(Query { page, page_size: 100 }))
    for row in found.rows {
      line = "{row.member} {row.movement.name} {row.amount}"
      lines.push(if row.day is some(day) { "{line} on day {day}" } else { line })
    }

    if lines.size >= found.total { return lines }
    page += 1
  }
}

// Describes a member's own bid, as in "asks 600, pledges 90; 2350 left at 10, 600 a day".
pub fn position(member: TestClient) -> Text {
  mine = member.send(Server.bids.mine())
  var parts = List<Text>()
  if mine.bid is some(bid) { parts.push("asks {bid.messages}, pledges {bid.pledge()}") }
  if mine.standing is some(standing) {
    limit = if standing.daily_limit is some(most) { ", {most} a day" } else { "" }
    parts.push("{standing.left} left at {standing.price}{limit}")
  }

  if mine.ending is some(ending) { parts.push("{ending.reason.name} with {ending.left} left") }
  parts.join("; ")
}

// Says who won what on a day, as in "ann 600 for 48, cy 0 for 0".
pub fn awards_on(member: TestClient, day: Int) -> Text {
  placings = member.send(Server.days.one(day)).placings
  placings.map(it => "{it.name} {it.awarded} for {it.paid}").join(", ")
}

// Reads the table that has this class, with a bar between each row's cells.
pub fn rows(tab: BrowserTab, class: Str) -> List<Text> {
  cells = tab.texts(css(".{class} td"))
  cells.chunks(tab.count(css(".{class} th"))).map(row => row.join(" | "))
}

// The subject and the text of each mail that they've had, in alphabetical order.
pub fn inbox(name: Str, since: Checkpoint) -> List<Text> {
  since.outgoing_calls("MAIL {name}@example.com")
    .map(it => "{it.header("subject")}\n{it.body.lines().join("\n")}")
    .sorted()
}

// The postmaster's copy of this mail, as `inbox` gives it.
pub fn copy_for(name: Str, original: Str) -> Text {
  opening = "This is your copy of the mail to {name}. Copies never tell of a standing bid."
  original.replace("\nHello", "\n{opening}\n\nHello")
}
