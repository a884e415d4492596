// These tests have the postmaster close and settle a day wrongly, in ways that fit the totals.
import ../share/movements { Movement }
import ./helpers/forcing {
  award, closing_breaks, fair_awards, fair_outcomes, force_close, force_settle, move, outcome,
  rule_broken_from, settling_breaks, while_sending,
}

fn awarding_breaks(won: [(Str, Int)], price: Int) -> Text? {
  closing_breaks(db => force_close(edit db, won.map(it => award(it.0, it.1)), price))
}

test "a day that's closed and settled by the house rules breaks none of them" {
  expect closing_breaks(db => force_close(edit db)) is none
  expect settling_breaks(db => force_settle(edit db)) is none
}

test "awards never exceed the allowance" {
  expect awarding_breaks([("ann", 600), ("bo", each(401, 500)), ("cy", 0)], 8)
    == "awards never exceed the allowance"
}

test "the best bids get the room, at the clearing price" {
  rule = "the best bids get the room, at the clearing price"
  expect awarding_breaks([("bo", 700), ("ann", 300), ("cy", 0)], 12) == rule
  expect awarding_breaks([("ann", 600), ("cy", 300), ("bo", 100)], 8) == rule
  expect awarding_breaks([("ann", 600), ("bo", 300), ("cy", 100)], 8) == rule
  expect awarding_breaks([("ann", 600), ("bo", 300), ("cy", 0)], 8) == rule
  expect awarding_breaks([("ann", 600), ("bo", 400), ("cy", 0)], each(1, 7, 9, 12)) == rule
}

test "an award is a whole number of hundreds" {
  auction = Auction { closed_at: Moment.epoch(), price: 12, awards: [award("ann", 550)] }
  expect not is_fair(auction, 550)
  expect is_fair(Auction { ..auction, awards: [award("ann", 500)] }, 500)
}

test "nobody has two awards, and the winners come first" {
  expect check_orderly(fair_awards())
  expect not check_orderly([award("ann", 600), award("bo", 0), award("ann", 0)])
  expect not check_orderly([award("ann", 600), award("bo", 0), award("cy", 300)])
}

test "each winner's outcome follows from their figures" {
  rule = "each winner's outcome follows from their figures"
  [anns, bos] = fair_outcomes() else panic("there are two")
  wrong: List<Outcome> = each(
    [outcome(400, 9, 0, 20, 0), outcome(400, 0, 20, 0, 20)],  // Ann loses Bo's deposit.
    [anns, bos, outcome(0, 0, 0, 0, 0)],                      // Cy won nothing.
    [outcome(600, 13, 0, 30, 0)],                             // Bo is left out.
    [outcome(601, 0, 30, 0, 20), bos],
    [Outcome { ..anns, share: 19 }, bos],
    [Outcome { ..anns, share: 10 }, Outcome { ..bos, share: 10 }],
    [Outcome { ..anns, share: 0 }, Outcome { ..bos, refund: 20, forfeit: 0 }],
    [Outcome { ..anns, share: 0 }, Outcome { ..outcome(400, 9, 20, 0, 0), verdict: :clean }],
    [outcome(0, 0, 30, 0, 20), bos],
  )

  next = results.next_allowance(1_000, 10_000, wrong.map(it => it.report))
  expect settling_breaks(db => force_settle(edit db, wrong, next)) == rule
}

test "every day but the latest is settled" {
  rule = "every day but the latest is settled"
  unopened = settling_breaks(db => {
    force_settle(edit db)
    db.rounds.remove(2)
    db.day = 1
  })

  expect unopened == rule
  expect settling_breaks(db => db.rounds.put(each(0, 5), Round { allowance: 100 })) == rule
}

test "a deposit is held just while its award is being sent" {
  rule = "a deposit is held just while its award is being sent"
  (name, movement) = each(("ann", Movement.hold), ("ann", :refund), ("cy", :hold), ("di", :hold))
  var wrong = while_sending()
  move(edit wrong, name, movement, 5, 1)
  expect rule_broken_from(wrong, "pat", db => move(edit db, name, :grant, 1)) == rule
}

test "no deposit is left once the day is settled" {
  var wrong = while_sending()
  move(edit wrong, "cy", :hold, 5, 1)
  expect rule_broken_from(wrong, "pat", db => force_settle(edit db))
    == "a deposit is held just while its award is being sent"
}
