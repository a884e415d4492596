// These tests save a record that's fair in itself, but doesn't follow from what came before.
import ../share/terms { Bid }
import ./records { award, closing_breaks, fair_awards, force_close, force_settle, settling_breaks }
import ./state { Round }

test "the awards come from the bids that stood" {
  [anns, bos, cys] = fair_awards() else panic("there are three")
  wrong: List<Award> = each(
    [anns, bos],
    [anns, bos, Award { ..cys, member_id: "di" }],
    [anns, bos, cys, Award { ..cys, member_id: "di" }],
    [anns, bos, Award { ..cys, bid: Bid { ..cys.bid, price: 7 } }],
    [anns, Award { ..award("cy", 300), placed_at: anns.placed_at }, award("bo", 100)],
  )

  expect closing_breaks(db => force_close(edit db, wrong))
    == "the awards come from the bids that stood"
}

test "no bid is replaced by a copy of another" {
  twice = [award("ann", 600), award("bo", 400), award("bo", 0)]
  expect closing_breaks(db => force_close(edit db, twice)) is not none
}

test "the next allowance follows from the day's results" {
  rule = "the next allowance follows from the day's results"
  expect settling_breaks(db => force_settle(edit db, next: each(600, 800, 1_000, 1_500))) == rule
}

test "a day isn't opened until the last one's results are in" {
  skipped = settling_breaks(db => {
    db.rounds.put(2, Round { allowance: 1_000 })
    db.day = 2
  })

  expect skipped == "the next allowance follows from the day's results"
}
