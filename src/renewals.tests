// These tests break the rules about standing bids on purpose.
import ../share/standing { Standing }
import ../share/terms { Bid }
import ./records { force_close, while_bidding }
import ./state { StandingBid, rule_broken_from }

// It calls for Ann's bid in `while_bidding`, which is 600 at 12.
const anns_terms = Standing { mailing: "News", left: 2_000, price: 12, daily_limit: 600 }

fn force_standing(edit db: State, name: Str, terms: Standing, placed_at: Moment = Moment.epoch()) {
  db.standing.put(name, Private(name, StandingBid { terms, placed_at }))
}

fn force_bid(
  edit db: State,
  name: Str,
  messages: Int,
  price: Int,
  placed_at: Moment = Moment.epoch(),
) {
  bid = Bid { mailing: "News", messages, price }
  db.bids.put(name, Private(name, Envelope { bid, placed_at }))
}

fn with_standing_bid(is_closed: Bool) -> State {
  var db = while_bidding()
  force_standing(edit db, "ann", anns_terms)
  if is_closed { force_close(edit db) }
  db
}

test "only its member changes or stops a standing bid" {
  rule = "only its member changes or stops a standing bid"
  (open, closed) = (with_standing_bid(false), with_standing_bid(true))
  longer = Standing { ..anns_terms, left: 3_000 }
  expect rule_broken_from(open, "ann", db => force_standing(edit db, "ann", longer)) is none
  expect rule_broken_from(closed, "ann", db => db.standing.remove("ann")) is none
  expect rule_broken_from(closed, "ann", db => force_standing(edit db, "ann", longer)) == rule

  other = each("bo", "pat")
  expect rule_broken_from(open, other, db => force_standing(edit db, "ann", longer)) == rule
  expect rule_broken_from(closed, other, db => db.standing.remove("ann")) == rule
}

test "a standing bid bids just what its terms call for" {
  rule = "a standing bid bids just what its terms call for"
  before = with_standing_bid(false)
  (messages, price, delay) = each((700, 12, 0s), (500, 12, 0s), (600, 13, 0s), (600, 12, 1s))
  at = Moment.epoch() + delay
  expect rule_broken_from(before, "ann", db => force_bid(edit db, "ann", messages, price, at))
    == rule
  expect rule_broken_from(before, "ann", db => db.bids.remove("ann")) == rule
  expect rule_broken_from(before, "ann", db => {
    force_standing(edit db, "ann", Standing { ..anns_terms, left: 500 })
  }) == rule
}
