// What a winner is mailed when a round closes.
import json { Json }
import unicode
import server/members { Members }
import ../share/results
import ../share/terms { Mailing, Messages, Price, cost, deposit_for }
import ./account
import ./state { Round, State }

// A mail that's waiting to go, about the award at `position` in that day's record. It's for the
// winner, unless `copy_to` has a postmaster's id. The rest is looked up when it's sent.
pub data Notice { day: Int, position: Int, copy_to: Text? }

pub Notice is Json { is_saved = true }

pub data Letter { address: Text, subject: Text, text: Text }

// Returns none if the mail shouldn't go.
pub fn letter_for(db: State, accounts: Members, site_url: Href, notice: Notice) -> Letter? {
  win = try win_for(db, notice)
  winner = try accounts.get(win.winner_id)
  reader = try accounts.get(notice.copy_to else win.winner_id)
  if winner.disabled or reader.disabled { return none }

  link: Href = "{site_url}/ramp/{win.day}"
  Letter {
    address: reader.name,
    subject: "Day {win.day}: you won room for {win.messages.with_commas()} messages",
    text: if notice.copy_to is none { text_of(win, link) } else { copy_of(win, link) },
  }
}

data Win {
  day: Int,
  winner_id: Text,
  name: Text,
  mailing: Mailing,
  messages: Messages,
  asked: Messages,
  price: Price,
  paid: Int,
  deposit: Int,
  bounces: Int,
}

fn win_for(db: State, notice: Notice) -> Win? {
  // `get` would copy all of the day's awards for each mail.
  try db.rounds.read(notice.day, round => win_in(round, db, notice))
}

fn win_in(round: Round, db: State, notice: Notice) -> Win? {
  if round.outcomes is not none { return none }  // The room can no longer be used.

  auction = try round.auction
  award = try auction.awards.get(notice.position)
  if award.messages == 0 { return none }

  Win {
    day: notice.day,
    winner_id: award.member_id,
    name: account.name_of(db, award.member_id),
    mailing: award.bid.mailing,
    messages: award.messages,
    asked: award.bid.messages,
    price: auction.price,
    paid: cost(award.messages, auction.price),
    deposit: deposit_for(award.messages),
    bounces: results.bounces_allowed(award.messages),
  }
}

fn text_of(win: Win, link: Href) -> Text {
  asked: Text =
    if win.asked > win.messages { " of the {win.asked.with_commas()} that you asked for" } else { "" }
  """
    Hello {on_one_line(win.name)},

    You won room on day {win.day} for “{on_one_line(win.mailing)}”.

    Messages won: {win.messages.with_commas()}{asked}
    Price per 100: {credits(win.price)}
    You paid: {credits(win.paid)}
    Deposit held: {credits(win.deposit)}
    Bounces allowed, if you send them all: {win.bounces.with_commas()}

    See day {win.day}: {link}

    """
}

fn copy_of(win: Win, link: Href) -> Text {
  "This is your copy of the mail to {on_one_line(win.name)}.\n\n{text_of(win, link)}"
}

fn credits(amount: Int) -> Text { amount.with_noun("credit", "credits") }

// A line break in what someone typed could pass for one of the figures.
fn on_one_line(typed: Str) -> Text {
  var line = ""
  for c in typed.chars { line.push_char(if unicode.category(c) is :control { ' ' } else { c }) }
  unicode.words(line).join(" ")
}
