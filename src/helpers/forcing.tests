// Helpers that edit a State directly, with no server, so that a test can break a rule on purpose.
import server/private_rows { Private }
import server/saved_state
import ../../share/movements { Movement }
import ../../share/results { Outcome, Report }
import ../../share/terms { Bid, Credits, Volume, cost, deposit_for }
import ../auction { Award }
import ../ledger
import ../roles { Role }
import ../state { Auction, Envelope, Round, State }

// Returns the name of the rule that stops this user's edit, if one does. Pat is the postmaster.
pub fn rule_broken_from(before: State, user_id: Str, make_edit: fn(edit State)) -> Text? {
  role: Role = if user_id == "pat" { :postmaster } else { :member }
  var after = copy before, tx = saved_state.fake_tx(user_id, Moment.epoch(), role.rank())
  make_edit(edit after)
  saved_state.run_rules(before, after, edit tx)
  tx.broken_rule.map(rule => Text(rule.text()))
}

pub fn move(edit db: State, member_id: Str, movement: Movement, amount: Credits, day: Int? = none) {
  tx = saved_state.fake_tx("", Moment.epoch())
  ledger.move(edit db, tx, member_id, movement, amount, day)
}

pub fn force_bid(
  edit db: State,
  member_id: Str,
  messages: Int,
  price: Int,
  placed_at: Moment = Moment.epoch(),
) {
  bid = Bid { mailing: "News", messages, price }
  db.bids.put(member_id, Private(member_id, Envelope { bid, placed_at }))
}

// ## A sample day

// Each is a name, a size and a price, and they were placed in this order.
const sealed_bids: [(Str, Int, Int)] = [("ann", 600, 12), ("bo", 700, 8), ("cy", 300, 8)]

pub fn award(name: Str, messages: Int) -> Award {
  at = sealed_bids.find_where(it => it.0 == name) else panic("they haven't bid")
  bid = Bid { mailing: "News", messages: sealed_bids[at].1, price: sealed_bids[at].2 }
  Award { member_id: name, bid, placed_at: Moment.epoch() + 1s * at, messages }
}

// Day 1 has room for 1,000 messages. Three members have bid, and Di hasn't. Each has 1,000 credits.
pub fn while_bidding() -> State {
  var db = State { day: 1, goal: 10_000 }
  db.rounds.put(1, Round { allowance: 1_000 })
  for name in ["ann", "bo", "cy", "di"] { move(edit db, name, :grant, 1_000) }
  for i, (name, messages, price) in sealed_bids {
    force_bid(edit db, name, messages, price, placed_at: Moment.epoch() + 1s * i)
  }

  db
}

pub fn fair_awards() -> List<Award> { [award("ann", 600), award("bo", 400), award("cy", 0)] }

// Saves this record of day 1, and moves the credits that it calls for.
pub fn force_close(edit db: State, awards: [Award] = fair_awards(), price: Int = 8) {
  db.bids.clear()
  auction = Auction { closed_at: Moment.epoch(), price, awards }
  db.rounds.put(1, Round { allowance: 1_000, auction })
  for it in awards {
    move(edit db, it.member_id, :payment, cost(it.messages, price), 1)
    move(edit db, it.member_id, :hold, deposit_for(it.messages), 1)
  }
}

pub fn while_sending() -> State {
  var db = while_bidding()
  force_close(edit db)
  db
}

pub fn outcome(sent: Int, bounced: Int, refund: Int, forfeit: Int, share: Int) -> Outcome {
  report = Report { sent, bounced }
  Outcome { report, verdict: report.verdict(), refund, forfeit, share }
}

// Ann sent cleanly, and Bo didn't.
pub fn fair_outcomes() -> List<Outcome> { [outcome(600, 0, 30, 0, 20), outcome(400, 9, 0, 20, 0)] }

// Saves these outcomes, moves the credits that they call for, and opens day 2.
pub fn force_settle(edit db: State, outcomes: [Outcome] = fair_outcomes(), next: Volume = 700) {
  awards = db.awards_being_sent()
  for i, it in outcomes {
    move(edit db, awards[i].member_id, :refund, it.refund, 1)
    move(edit db, awards[i].member_id, :forfeit, it.forfeit, 1)
    move(edit db, awards[i].member_id, :share, it.share, 1)
  }

  _ = db.rounds.update(1, round => { round.outcomes = outcomes })
  db.rounds.put(2, Round { allowance: next })
  db.day = 2
}

pub fn closing_breaks(make_edit: fn(edit State)) -> Text? {
  rule_broken_from(while_bidding(), "pat", make_edit)
}

pub fn settling_breaks(make_edit: fn(edit State)) -> Text? {
  rule_broken_from(while_sending(), "pat", make_edit)
}
