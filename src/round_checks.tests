// These tests save a record that's fair in itself, but doesn't follow from what came before.
import ../share/movements { Movement }
import ../share/terms { Bid }
import ./helpers/forcing {
  award, closing_breaks, fair_awards, force_close, force_settle, move, settling_breaks,
}
import ./state { Round }

test "the awards come from the bids that stood" {
  [anns, bos, cys] = fair_awards() else panic("there are three")
  wrong: List<Award> = each(
    [anns, bos],
    [anns, bos, Award { ..cys, member_id: "di" }],
    [anns, bos, cys, Award { ..cys, member_id: "di" }],
    [anns, bos, Award { ..cys, bid: Bid { ..cys.bid, price: 7 } }],
    [anns, Award { ..award("cy", 300), placed_at: anns.placed_at }, award("bo", 100)],
  )

  expect closing_breaks(db => force_close(edit db, wrong))
    == "the awards come from the bids that stood"
}

test "no bid is replaced by a copy of another" {
  twice = [award("ann", 600), award("bo", 400), award("bo", 0)]
  expect closing_breaks(db => force_close(edit db, twice)) is not none
}

test "the next allowance follows from the day's results" {
  rule = "the next allowance follows from the day's results"
  expect settling_breaks(db => force_settle(edit db, next: each(600, 800, 1_000, 1_500))) == rule
}

test "a day isn't opened until the last one's results are in" {
  skipped = settling_breaks(db => {
    db.rounds.put(2, Round { allowance: 1_000 })
    db.day = 2
  })

  expect skipped == "the next allowance follows from the day's results"
}

const follow_record = "a day's credits move as its record shows"

test "each winner pays just what the day's record shows" {
  (name, movement, amount) = each(
    ("ann", Movement.payment, 1),
    ("ann", :payment, 48),  // She pays twice.
    ("ann", :grant, 1),
    ("cy", :payment, 1),
    ("di", :payment, 1),
  )
  wrong = closing_breaks(db => {
    force_close(edit db)
    move(edit db, name, movement, amount, 1)
  })

  expect wrong == follow_record
}

test "nobody is let off paying" {
  unpaid = closing_breaks(db => {
    (wallets, ledger, pot) = (copy db.wallets, copy db.ledger, db.pot)
    force_close(edit db)
    (db.wallets, db.ledger, db.pot) = (wallets, ledger, pot)
  })

  expect unpaid == follow_record
}

test "each sender is paid just what the day's record shows" {
  wrong = settling_breaks(db => {
    force_settle(edit db)
    move(edit db, each("ann", "bo", "cy"), :share, 20, 1)
  })

  expect wrong == follow_record
}

test "a line that moves the right credits still has to give the right reason and day" {
  (movement, day) = each((Movement.gift, some(1)), (:payment, some(2)), (:payment, none))
  mislabeled = closing_breaks(db => {
    anns_payment = db.ledger.size() + 1
    force_close(edit db)
    _ = db.ledger.update(anns_payment, entry => { entry = Entry { ..entry, movement, day } })
  })

  expect mislabeled == follow_record
}

test "nobody is charged, refunded or given a share except by closing or settling" {
  movement = each(Movement.payment, :hold, :refund, :forfeit, :share)
  expect settling_breaks(db => move(edit db, "ann", movement, 5, each(some(1), none)))
    == follow_record
  expect settling_breaks(db => move(edit db, "ann", :grant, 5, 1)) == follow_record
  expect settling_breaks(db => move(edit db, "ann", :grant, 5)) is none
}
