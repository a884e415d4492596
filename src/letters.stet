// What a winner is mailed when a round closes.
import json { Json }
import unicode
import server/members { Members }
import server/private_rows
import ../share/bounces
import ../share/bounces { Limit }
import ../share/results { Report }
import ../share/terms { Mailing, Messages, Price, cost, deposit_for }
import ./access
import ./account
import ./auction { Award }
import ./state { Round, State }

// A mail that's waiting to go, about the award at `position` in that day's record. It's for the
// winner, unless `copy_to` has a postmaster's id. The rest is looked up when it's sent, so
// nothing of a standing bid is saved outside its envelope.
pub data Notice { day: Int, position: Int, copy_to: Text? }

pub Notice is Json { is_saved = true }

pub data Letter { address: Text, subject: Text, text: Text }

// Returns none if the mail shouldn't go.
pub fn letter_for(db: State, accounts: Members, site_url: Href, notice: Notice) -> Letter? {
  claim (result is not none)
    == (award_for(db, notice) is some(award)
      and accounts.get(award.member_id)?.disabled == false
      and accounts.get(notice.copy_to else award.member_id)?.disabled == false)

  claim if result is some(letter) {
    win_for(db, notice) is some(win)
      and letter.address == accounts.get(notice.copy_to else win.winner_id)?.name
  }

  win = try win_for(db, notice)
  winner = try accounts.get(win.winner_id)
  reader = try accounts.get(notice.copy_to else win.winner_id)
  if winner.disabled or reader.disabled { return none }

  link: Href = "{site_url}/ramp/{win.day}"
  Letter {
    address: reader.name,
    subject: "Day {win.day}: you won room for {win.messages.with_commas()} messages",
    text: text_of(win, link, is_copy: notice.copy_to is not none),
  }
}

data Win {
  day: Int,
  winner_id: Text,
  name: Text,
  mailing: Mailing,
  messages: Messages,
  asked: Messages,
  price: Price,
  paid: Int,
  deposit: Int,
  limits: List<Limit>,
  left_after_sending: Int?,  // of their standing bid, once they've sent all that they won
}

// The award that a notice is about, if it won room that can still be used.
spec fn award_for(db: State, notice: Notice) -> Award? {
  round = try db.rounds.row(notice.day)
  award = try round.auction?.awards.get(notice.position)
  if award.messages > 0 and round.outcomes is none { award } else { none }
}

// A winner's room, or what's left of their standing bid if that's less.
spec fn to_send(db: State, win: Win) -> Int {
  sealed = db.standing.row(win.winner_id) else return win.messages
  min(win.messages, sealed.read(private_rows.read_as(win.winner_id))?.terms.left else win.messages)
}

fn win_for(db: State, notice: Notice) -> Win? {
  claim (result is none) == (award_for(db, notice) is none)
  claim if result is some(win) and award_for(db, notice) is some(award) {
    win.day == notice.day
      and win.winner_id == award.member_id
      and win.name == (db.names.row(award.member_id) else "")
      and win.mailing == award.bid.mailing
      and win.messages == award.messages
      and win.asked == award.bid.messages
      and win.price == db.rounds.row(notice.day)?.auction?.price
      and win.paid == cost(award.messages, win.price)
      and win.deposit == deposit_for(award.messages)
  }

  // A winner who keeps to the bounces that they're told of keeps their deposit, and one more would
  // lose it.
  claim if result is some(win) {
    win.limits.first() is some(limit) and every report: Report {
      report.sent != win.messages
        or (report.verdict() is :clean) == (report.bounced <= limit.bounces)
    }
  }

  // So does one who sends all that they have to send, which may not fill their room.
  claim if result is some(win) and notice.copy_to is none {
    win.limits.last() is some(limit) and every report: Report {
      report.sent != to_send(db, win)
        or (report.verdict() is :clean) == (report.bounced <= limit.bounces)
    }
  }

  // `get` would copy all of the day's awards for each mail.
  try db.rounds.read(notice.day, round => win_in(round, db, notice))
}

fn win_in(round: Round, db: State, notice: Notice) -> Win? {
  if round.outcomes is not none { return none }  // The room can no longer be used.

  auction = try round.auction
  award = try auction.awards.get(notice.position)
  if award.messages == 0 { return none }

  // A postmaster mustn't learn whether a bid is standing, even from her copy.
  left_before_sending = if notice.copy_to is none {
    access.standing_for_mail(db, award.member_id)?.left
  } else {
    none
  }

  Win {
    day: notice.day,
    winner_id: award.member_id,
    name: account.name_of(db, award.member_id),
    mailing: award.bid.mailing,
    messages: award.messages,
    asked: award.bid.messages,
    price: auction.price,
    paid: cost(award.messages, auction.price),
    deposit: deposit_for(award.messages),
    limits: bounces.limits_for(award.messages, left_before_sending),
    left_after_sending: left_before_sending.map(left => max(0, left - award.messages)),
  }
}

fn text_of(win: Win, link: Href, is_copy: Bool = false) -> Text {
  (name, mailing) = (on_one_line(win.name), on_one_line(win.mailing))
  var text = ""
  if is_copy {
    text.add("This is your copy of the mail to {name}. Copies never tell of a standing bid.\n\n")
  }

  text.add("Hello {name},\n\nYou won room on day {win.day} for “{mailing}”.\n\n")
  text.add("Messages won: {win.messages.with_commas()}")
  if win.asked > win.messages {
    text.add(" of the {win.asked.with_commas()} that you asked for")
  }

  text.add("\nPrice per 100: {credits(win.price)}\n")
  text.add("You paid: {credits(win.paid)}\n")
  text.add("Deposit held: {credits(win.deposit)}\n")
  for limit in win.limits { text.add("{limit.label}: {limit.bounces.with_commas()}\n") }
  text.add("{bounces.rule}\n\n")
  if win.left_after_sending is some(left) {
    rest = if left == 0 { "nothing" } else { left.with_noun("message", "messages") }
    text.add("Once you've sent them all, {rest} will be left of your standing bid.\n\n")
  }

  text + "See day {win.day}: {link}\n"
}

fn credits(amount: Int) -> Text { amount.with_noun("credit", "credits") }

// A line break in what someone typed could pass for one of the figures.
fn on_one_line(typed: Str) -> Text {
  var line = ""
  for c in typed.chars {
    line.push_char(if unicode.category(c) is :control { ' ' } else { c })
  }

  unicode.words(line).join(" ")
}
