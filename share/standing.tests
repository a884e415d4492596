const news = Standing { mailing: "News", left: 2_350, price: 10, daily_limit: none }

fn asks(standing: Standing, allowance: Volume, balance: Credits) -> Int? {
  standing.bid_for(allowance, balance)?.messages
}

test "the day's bid is the least of the four limits" {
  expect asks(news, 5_000, 1_000) == 2_400
  expect asks(Standing { ..news, left: each(1, 100) }, 5_000, 1_000) == 100
  expect asks(Standing { ..news, daily_limit: 600 }, 5_000, 1_000) == 600
  expect asks(Standing { ..news, daily_limit: 1_200 }, 1_000, 1_000) == 1_000
  expect asks(news, 5_000, 134) == 800 and asks(news, 5_000, 135) == 900
  expect asks(news, 5_000, 15) == 100 and asks(news, 5_000, 14) is none
}

test "the largest standing bid asks for the largest allowance" {
  expect asks(Standing { ..news, left: 1_000_000, price: 5 }, 1_000_000, 100_000) == 1_000_000
}

fn next_day(figures: (Int, Int)?, is_disabled: Bool, balance: Credits) -> Text {
  report = figures.map(((sent, bounced)) => Report { sent, bounced })
  match news.next(Morning { report, is_disabled, balance, allowance: 1_500 }) {
    :carries_on(rest, bid) => "{bid.messages} of {rest.left}"
    :ends(ending) => "{ending.reason.name} {ending.left}"
  }
}

test "it ends for the first reason that applies" {
  expect next_day((each(2_350, 2_400), 500), true, 0) == "all_sent 0"
  expect next_day((1_000, 21), true, 0) == "dirty_list 1350"
  expect next_day((0, 0), true, 0) == "nothing_sent 2350"
  expect next_day((1_000, 20), true, 0) == "disabled 1350"
  expect next_day((1_000, 20), false, 14) == "no_credits 1350"
  expect next_day(none, false, 14) == "no_credits 2350"
}

test "otherwise it carries on, even if it won nothing" {
  expect next_day((1_000, 20), false, 1_000) == "1400 of 1350"
  expect next_day((2_349, 0), false, 1_000) == "100 of 1"
  expect next_day(none, false, 1_000) == "1500 of 2350"
}
