// These tests break the rules about standing bids on purpose.
import server/saved_state
import ../share/standing { Ending, Standing }
import ./helpers/forcing {
  force_bid, force_close, force_settle, move, rule_broken_from, while_bidding, while_sending,
}
import ./roles { Role }
import ./state { database }

// It calls for Ann's bid in `while_bidding`, which is 600 at 12.
const anns_terms = Standing { mailing: "News", left: 2_000, price: 12, daily_limit: 600 }

fn force_standing(edit db: State, name: Str, terms: Standing, placed_at: Moment = Moment.epoch()) {
  db.standing.put(name, Private(name, StandingBid { terms, placed_at }))
}

fn with_standing_bid(is_closed: Bool) -> State {
  var db = while_bidding()
  force_standing(edit db, "ann", anns_terms)
  if is_closed { force_close(edit db) }
  db
}

test "only its member changes or stops a standing bid" {
  rule = "only its member changes or stops a standing bid"
  (open, closed) = (with_standing_bid(false), with_standing_bid(true))
  longer = Standing { ..anns_terms, left: 3_000 }
  expect rule_broken_from(open, "ann", db => force_standing(edit db, "ann", longer)) is none
  expect rule_broken_from(closed, "ann", db => db.standing.remove("ann")) is none
  expect rule_broken_from(closed, "ann", db => force_standing(edit db, "ann", longer)) == rule

  other = each("bo", "pat")
  expect rule_broken_from(open, other, db => force_standing(edit db, "ann", longer)) == rule
  expect rule_broken_from(closed, other, db => db.standing.remove("ann")) == rule
}

test "a standing bid bids just what its terms call for" {
  rule = "a standing bid bids just what its terms call for"
  before = with_standing_bid(false)
  (messages, price, delay) = each((700, 12, 0s), (500, 12, 0s), (600, 13, 0s), (600, 12, 1s))
  at = Moment.epoch() + delay
  expect rule_broken_from(
    before,
    "ann",
    db => force_bid(edit db, "ann", messages: messages, price: price, placed_at: at),
  ) == rule
  expect rule_broken_from(before, "ann", db => db.bids.remove("ann")) == rule
  expect rule_broken_from(before, "ann", db => {
    force_standing(edit db, "ann", Standing { ..anns_terms, left: 500 })
  }) == rule
}

fn force_ending(edit db: State, name: Str, left: Int, reason: standing.Reason) {
  db.standing.remove(name)
  db.endings.put(name, Private(name, Ending { mailing: "News", left, reason }))
}

test "an ending is shown until its member next bids" {
  rule = "an ending is shown until its member next bids"
  var before = while_bidding()
  force_ending(edit before, "di", 100, :dirty_list)
  expect rule_broken_from(before, each("di", "pat"), db => db.endings.remove("di")) == rule
  expect rule_broken_from(before, "di", db => force_ending(edit db, "di", 0, :all_sent)) == rule
  bidding_again = rule_broken_from(before, "di", db => {
    force_bid(edit db, "di", messages: 100, price: 1)
    db.endings.remove("di")
  })

  expect bidding_again is none
}

const carries_on = "each standing bid carries on or ends as the day's results call for"

// Settles day 1 by the house rules, and leaves the standing bids to `make_edit`.
fn carrying_on_breaks(make_edit: fn(edit State)) -> Text? {
  rule_broken_from(with_standing_bid(true), "pat", db => {
    force_settle(edit db)
    make_edit(edit db)
  })
}

// Ann has no account here, so she counts as disabled. She sent 600.
test "a standing bid that's due to end does so, for the right reason, and bids no more" {
  expect carrying_on_breaks(db => force_ending(edit db, "ann", 1_400, :disabled)) is none
  expect carrying_on_breaks(_ => {}) == carries_on
  expect carrying_on_breaks(db => db.standing.remove("ann")) == carries_on
  expect carrying_on_breaks(db => force_ending(edit db, "ann", 2_000, :disabled)) == carries_on
  expect carrying_on_breaks(db => force_ending(edit db, "ann", 1_400, :no_credits)) == carries_on
  still_bidding = carrying_on_breaks(db => {
    force_ending(edit db, "ann", 1_400, :disabled)
    force_bid(edit db, "ann", messages: 600, price: 12)
  })

  expect still_bidding == carries_on
}

test "opening a day does nothing for someone who has no standing bid" {
  is_bid = each(false, true)
  meddling = carrying_on_breaks(db => {
    force_ending(edit db, "ann", 1_400, :disabled)
    if is_bid {
      force_bid(edit db, "cy", messages: 100, price: 1)
    } else {
      force_ending(edit db, "cy", 0, :all_sent)
    }
  })

  expect meddling
    == if is_bid { "only its member changes a bid, while bidding is open" } else { carries_on }
}

test "a standing bid that's due to carry on keeps its terms and its place in a tie" {
  var tx = saved_state.fake_tx("pat", Moment.epoch(), Role.postmaster.rank())
  eve = copy members.add_account(edit tx, "eve@example.com", members.no_password(), database).id
  var before = while_sending()
  move(edit before, eve, :grant, 1_000)
  force_standing(edit before, eve, anns_terms)
  (terms, delay) = each(
    (anns_terms, 0s),
    (anns_terms, 1s),
    (Standing { ..anns_terms, left: 2_100 }, 0s),
    (Standing { ..anns_terms, price: 13 }, 0s),
  )

  var after = copy before
  force_settle(edit after)
  force_standing(edit after, eve, terms, Moment.epoch() + delay)
  force_bid(edit after, eve, messages: 600, price: terms.price, placed_at: Moment.epoch() + delay)
  saved_state.run_rules(before, after, edit tx)
  expect tx.broken_rule?.text()
    == if terms == anns_terms and delay == 0s { none } else { some(carries_on) }
}
