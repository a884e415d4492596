// These tests break each rule on purpose. The mutations never do, so nothing else would notice if
// a rule were weakened or removed.

import server/password_reset
import ./helpers/forcing { force_bid, move, rule_broken_from }

// Bidding is open for day 2. Ann has 100 credits, and has pledged 60 of them.
fn sample_state() -> State {
  var sample = State { day: 2 }
  sample.rounds.put(1, Round { ..closed_round([600]), outcomes: [] })
  sample.rounds.put(2, Round { allowance: 1_000 })
  force_bid(edit sample, "ann", messages: 100, price: 55)
  move(edit sample, "ann", :grant, 100)
  sample
}

fn closed_round(sizes: [Int]) -> Round {
  (bid, at) = (Bid { mailing: "News", messages: 1_000, price: 1 }, Moment.epoch())
  awards = sizes.map(messages => Award { member_id: "bo", bid, placed_at: at, messages })
  Round { allowance: 1_000, auction: Auction { closed_at: at, price: 1, awards } }
}

fn broken_rule(user_id: Str, make_edit: fn(edit State)) -> Text? {
  rule_broken_from(sample_state(), user_id, make_edit)
}

test "only a postmaster can set someone else's name" {
  expect broken_rule(each("ann", "pat"), db => db.names.put("ann", "Ann")) is none
  expect broken_rule("bo", db => db.names.put("ann", "Ann")) is not none
}

test "nobody is given someone else's name" {
  rule = "nobody is given someone else's name"
  var before = State {}, tx = saved_state.fake_tx("pat", Moment.epoch(), Role.postmaster.rank())
  ids = ["ann", "bo", "cy"].map(name => {
    copy members.add_account(edit tx, "{name}@example.com", members.no_password(), database).id
  })

  (ann, bo, cy) = (ids[0], ids[1], ids[2])
  before.names.put(ann, "Ann")
  before.names.put(bo, "Bo")
  before.names.put("withdrawn", "Di")
  (changes, is_refused): (List<(Text, Text)>, Bool) = each(
    ([(cy, "ANN")], true),
    ([(bo, "Ann")], true),
    ([(bo, "Eve"), (cy, "Eve")], true),
    ([(ann, "ANN")], false),
    ([(cy, "Di")], false),
    ([("pat", "Ann")], false),  // This is how ADMIN_NAME is saved.
  )

  var after = copy before
  for (id, name) in changes { after.names.put(id, name) }
  saved_state.run_rules(before, after, edit tx)
  expect (tx.broken_rule?.text() == rule) == is_refused
}

test "an invitation is only open while its sender is a postmaster" {
  rule = "an invitation is only open while its sender is a postmaster"
  var db = State {}, tx = saved_state.fake_tx("ines", Moment.epoch(), Role.postmaster.rank())
  by_app = members.allowed_by_app()
  pat = members.add_account(edit tx, "pat@example.com", members.no_password(), database)
  members.set_role(edit tx, pat.id, Role.postmaster.rank(), by_app, database)
  cy = password_reset.invite(edit tx, "cy@example.com", by_app, database)
  db.senders.put(cy.id, pat.id)

  slip = each("none", "disabled", "demoted", "sender gone", "invitation gone")
  match slip {
    "disabled" => members.disable(edit tx, pat.id, by_app, database)
    "demoted" => members.set_role(edit tx, pat.id, Role.member.rank(), by_app, database)
    "sender gone" => members.remove_account(edit tx, pat.id, by_app, database)
    "invitation gone" => members.withdraw_invitation(edit tx, cy.id, by_app, database)
    else => {}
  }

  saved_state.run_rules(db, db, edit tx)
  expect (tx.broken_rule?.text() == rule) == (slip != "none")
}

test "the total of all credits stays fixed" {
  rule = "the total of all credits stays fixed"
  expect broken_rule("pat", db => db.pot += each(1, -1)) == rule
  expect broken_rule("pat", db => db.wallets.put("bo", Wallet { deposit: 1 })) == rule
  expect broken_rule("pat", db => db.wallets.remove("ann")) == rule
}

test "a member can only give away their own credits" {
  rule = "a member can only give away their own credits"
  expect broken_rule("ann", db => move(edit db, "ann", :gift, 5)) is none
  expect broken_rule("pat", db => move(edit db, "ann", :grant, 5)) is none
  expect broken_rule("ann", db => move(edit db, "ann", each(:grant, :hold), 5)) == rule
  expect broken_rule("bo", db => move(edit db, "ann", :gift, 5)) == rule
}

test "credits are given by their owner, or taken from a leaver" {
  rule = "credits are given by their owner, or taken from a leaver"
  expect broken_rule("pat", db => move(edit db, "ann", :gift, 5)) == rule
  expect broken_rule("ann", db => move(edit db, "ann", :reclaim, 5)) == rule

  // Ann has no account here, as if her invitation had been withdrawn. Bo has one.
  expect broken_rule("pat", db => move(edit db, "ann", :reclaim, 5)) is none
  var before = State {}, tx = saved_state.fake_tx("pat", Moment.epoch(), Role.postmaster.rank())
  bo = members.add_account(edit tx, "bo@example.com", members.no_password(), database)
  move(edit before, bo.id, :grant, 5)
  var after = copy before
  move(edit after, bo.id, :reclaim, 5)
  saved_state.run_rules(before, after, edit tx)
  expect tx.broken_rule?.text() == rule
}

test "every movement is in the ledger, which is never rewritten" {
  unrecorded = broken_rule("pat", db => {
    db.wallets.put("bo", Wallet { balance: 1 })
    db.pot -= 1
  })

  expect unrecorded == "every movement is in the ledger"
  redated = broken_rule("pat", db => {
    first = copy db.ledger.all().keys()[0]
    _ = db.ledger.update(first, entry => { entry.at += 1h })
  })

  expect redated == "the ledger is never rewritten"
}

test "a name that's in the ledger never changes" {
  rule = "a name that's in the ledger never changes"
  var before = sample_state()
  for id in ["ann", "bo", "cy"] { before.names.put(id, id) }
  move(edit before, "bo", :grant, 5)
  move(edit before, "bo", :gift, 5)
  id = each("ann", "bo")
  expect rule_broken_from(before, "pat", db => db.names.put(id, id.upper_ascii())) == rule
  expect rule_broken_from(before, "pat", db => db.names.remove(id)) == rule
  expect rule_broken_from(before, "pat", db => db.names.put(id, id)) is none
  expect rule_broken_from(before, "pat", db => db.names.put("cy", "Cy")) is none
}

test "a deposit isn't put up with no line, or with the wrong one" {
  has_wrong_line = each(false, true)
  misrecorded = broken_rule("pat", db => {
    if has_wrong_line { move(edit db, "ann", :grant, 5) }
    db.wallets.put("ann", Wallet { balance: db.wallet("ann").balance - 5, deposit: 5 })
  })

  expect misrecorded == "every movement is in the ledger"
}

test "the ledger's lines are numbered in turn" {
  skipped = broken_rule("pat", db => {
    move(edit db, "ann", :grant, 5)
    db.ledger.put(3, db.ledger.get(2) else panic("it was just added"))
    db.ledger.remove(2)
  })

  expect skipped == "the ledger's lines are numbered in turn"
}

test "there are only sealed bids while the bidding is open" {
  var early = State {}
  move(edit early, "ann", :grant, 100)
  force_bid(edit early, "ann", messages: 100, price: 55)
  expect rule_broken_from(early, "pat", db => move(edit db, "ann", :grant, 1))
    == "there are only sealed bids while the bidding is open"
}

test "only a postmaster runs the rounds" {
  rule = "only a postmaster runs the rounds"
  expect broken_rule("pat", db => { db.goal = 5_000 }) is none
  expect broken_rule("ann", db => { db.goal = 5_000 }) == rule
  expect broken_rule("ann", db => { db.day = 3 }) == rule
  expect broken_rule("ann", db => db.rounds.put(3, Round { allowance: 100 })) == rule
}

test "only its member changes a bid, while bidding is open" {
  rule = "only its member changes a bid, while bidding is open"
  expect broken_rule("ann", db => db.bids.remove("ann")) is none
  expect broken_rule(each("bo", "pat"), db => db.bids.remove("ann")) == rule
  expect broken_rule(each("bo", "pat"), db => force_bid(edit db, "ann", messages: 100, price: 1))
    == rule
  expect broken_rule("pat", db => db.rounds.put(2, closed_round([]))) == rule
}

test "a new or changed bid fits in its day's allowance" {
  rule = "a new or changed bid fits in its day's allowance"
  var before = sample_state()
  move(edit before, "bo", :grant, 100)
  name = each("ann", "bo")
  expect rule_broken_from(before, name, db => force_bid(edit db, name, messages: 1_000, price: 1))
    is none
  expect rule_broken_from(before, name, db => force_bid(edit db, name, messages: 1_100, price: 1))
    == rule

  // One that's already saved only breaks the rule if it's changed.
  force_bid(edit before, name, messages: 1_100, price: 1)
  expect rule_broken_from(before, name, db => move(edit db, name, :gift, 1)) is none
  expect rule_broken_from(before, name, db => db.bids.remove(name)) is none
  expect rule_broken_from(before, name, db => force_bid(edit db, name, messages: 1_100, price: 2))
    == rule
}

test "nobody pledges credits that they lack" {
  rule = "nobody pledges credits that they lack"
  expect broken_rule("ann", db => force_bid(edit db, "ann", messages: 100, price: 95)) is none
  expect broken_rule("ann", db => force_bid(edit db, "ann", messages: 100, price: 96)) == rule
  expect broken_rule("ann", db => move(edit db, "ann", :gift, 40)) is none
  expect broken_rule("ann", db => move(edit db, "ann", :gift, 41)) == rule
}

test "what a round has decided never changes" {
  rule = "what a round has decided never changes"
  expect broken_rule("pat", db => db.rounds.put(1, Round { ..closed_round([500]), outcomes: [] }))
    == rule
  expect broken_rule("pat", db => db.rounds.put(1, closed_round([600]))) == rule
  expect broken_rule("pat", db => db.rounds.put(1, Round { allowance: 1_000 })) == rule
  expect broken_rule("pat", db => db.rounds.put(2, Round { allowance: 2_000 })) == rule
  expect broken_rule("pat", db => db.rounds.remove(1)) == rule
}
