fn report(sent: Messages, bounced: Messages) -> Report { Report { sent, bounced } }

fn sender(deposit: Credits, sent: Messages, bounced: Messages) -> Sender {
  Sender { deposit, report: report(sent, bounced) }
}

// Each sender's refund and share.
fn payouts(senders: [Sender]) -> List<(Int, Int)> {
  settle(senders).map(outcome => (Int(outcome.refund), Int(outcome.share)))
}

test "a list is dirty once more than 2% of it bounces" {
  expect report(500, 10).verdict() is :clean
  expect report(500, 11).verdict() is :dirty
  expect report(49, 1).verdict() is :dirty
  expect report(0, 0).verdict() is :unsent
}

test "lost deposits are shared equally among those who sent cleanly, rounding down" {
  day = [
    sender(30, 600, 0), sender(20, 400, 40), sender(10, 200, 4), sender(15, 0, 0),
    sender(5, 100, 3),
  ]
  expect payouts(day) == [(30, 12), (0, 0), (10, 12), (15, 0), (0, 0)]
}

test "if nobody sent cleanly, nobody gets a share" {
  expect payouts([sender(20, 400, 40), sender(15, 0, 0)]) == [(0, 0), (15, 0)]
}

test "a clean day adds half of what was sent, rounded up to a block, as far as the goal" {
  expect next_allowance(1_000, 9_000, [report(600, 0), report(400, 8)]) == 1_500
  expect next_allowance(1_000, 9_000, [report(201, 0), report(0, 0)]) == 1_200
  expect next_allowance(1_000, 1_300, [report(1_000, 0)]) == 1_300
}

test "a dirty list takes off a quarter, but always leaves a block" {
  expect next_allowance(1_000, 9_000, [report(900, 0), report(100, 3)]) == 700
  expect next_allowance(each(100, 200), 9_000, [report(100, 3)]) == 100
}

expect next_allowance(1_000, 9_000, [report(0, 0)]) == 1_000
