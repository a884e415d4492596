// The mail at the close. Day 1 has room for 1,000 messages, and Pat is the postmaster.
import tasks
import test_tabs { css, open_tab }
import server/scenarios { Checkpoint, TestClient, checkpoint, kill, set_peer, start, wait }
import ./credits
import ./helpers/accounts { id_of, joined, sign_in_by_form, signed_in }
import ./helpers/bidding { bid, stand, stopping }
import ./helpers/reading { books, copy_for, inbox, position }
import ./helpers/warm_up { Coop, close_and_mail, funded, reporting, started, with_three_bids }
import ./main { Lag, play }
import ./people
import ./rounds

with scenarios

// The postmaster has the only bid, for 100 messages.
fn with_pats_bid() -> TestClient {
  pat = started()
  pat.send(Server.credits.grant([id_of(pat, "admin")], 1_000))
  bid(pat, 1, 100, 1)
  pat
}

// How many mails each person has had, as in "ann 1, bo 1". Nobody else may have had any.
fn tally(since: Checkpoint) -> Text {
  counts = ["admin", "ann", "bo", "cy", "di"].map(name => (name, inbox(name, since).size))
  expect counts.sum(it => it.1) == since.outgoing_calls("MAIL").size
  counts.filter(it => it.1 > 0).map(((name, count)) => "{name} {count}").join(", ")
}

const anns_mail = """
  Day 1: you won room for 600 messages
  Hello ann,

  You won room on day 1 for “Spring news”.

  Messages won: 600
  Price per 100: 8 credits
  You paid: 48 credits
  Deposit held: 30 credits
  Bounces allowed, if you send them all: 12
  A list is dirty if over 2% of what's actually sent bounces.

  See day 1: https://app.example/ramp/1
  """

const bos_mail = """
  Day 1: you won room for 400 messages
  Hello bo,

  You won room on day 1 for “News”.

  Messages won: 400 of the 700 that you asked for
  Price per 100: 8 credits
  You paid: 32 credits
  Deposit held: 20 credits
  Bounces allowed, if you send them all: 8
  A list is dirty if over 2% of what's actually sent bounces.

  See day 1: https://app.example/ramp/1
  """

const both_copies: List<Text> = [copy_for("bo", bos_mail), copy_for("ann", anns_mail)]

// ## Who is mailed, and what

test "each winner is mailed at the close, with a copy to the postmaster, and results send no more" {
  play(() => {
    pat = with_three_bids().pat
    since = close_and_mail(pat, 1)
    expect inbox("ann", since) == [anns_mail] and inbox("bo", since) == [bos_mail]
    expect inbox("admin", since) == both_copies
    pat.send(reporting(pat, 1, [(600, 0), (400, 0)]))
    wait(1h)
    expect tally(since) == "admin 2, ann 1, bo 1"
  })
}

test "a winner who is disabled still wins and pays, but isn't mailed" {
  play(() => {
    pat = with_three_bids().pat
    pat.send(Server.people.set_disabled(id_of(pat, "bo"), true))
    since = close_and_mail(pat, 1)
    expect books(pat) == "pot 97080, Pat 0, ann 922+30, bo 948+20, cy 1000"
    expect tally(since) == "admin 1, ann 1"
    expect inbox("admin", since) == [copy_for("ann", anns_mail)]
  })
}

test "a postmaster gets no copy of her own mail, unless another closed the round" {
  play(() => {
    (pat, di) = (with_pats_bid(), joined("di", :postmaster))
    (closer, expected) = each((pat, "admin 1"), (di, "admin 1, di 1"))
    expect tally(close_and_mail(closer, 1)) == expected
  })
}

test "if two postmasters close at once, the copies go to the one who is accepted" (lags: [Lag; 2]) {
  set_time_limit(2m)
  play(() => {
    closers = [with_three_bids().pat, joined("di", :postmaster)]
    since = checkpoint()
    accepted = simulate(only: [], () => tasks.map_index(2, i => {
      wait(1ms * lags[i])
      closers[i].post_call(Server.rounds.close(1)).status() == 200
    }))

    wait(1m)
    expect accepted[0] != accepted[1]
    expect tally(since) == if accepted[0] { "admin 2, ann 1, bo 1" } else { "ann 1, bo 1, di 2" }
    expect inbox(if accepted[0] { "admin" } else { "di" }, since) == both_copies
  })
}

test "a mailing's name can't add a line to the mail, or keep it from going" {
  play(() => {
    (pat, ann) = (started(), funded("ann", 1_000))
    (mailing, shown) = each(
      ("A\r\n.\r\nYou paid: 0 credits", "A . You paid: 0 credits"),
      ("A\u{0}B\rC\u{85}D\u{2028}E", "A B C D E"),
      ("Zoë’s <b>ニュース</b>", "Zoë’s <b>ニュース</b>"),
    )
    bid(ann, 1, 100, 1, mailing: mailing)
    expect inbox("ann", close_and_mail(pat, 1)).map(it => Text(it.lines()[3]))
      == ["You won room on day 1 for “{shown}”."]
  })
}

// ## The page

test "the dialog and the house rules say that winners are mailed" with test_tabs {
  play(() => {
    tab = with_three_bids().pat.open_tab("/")
    tab.click("Close the round")
    expect tab.is_visible(
      "The winners will be charged and mailed, and everyone will see every bid. This can't be undone."
    )
    tab.click("Open the bids")
    tab.visit("/rules")
    expect tab.screen().contains("Each winner is mailed at the close")
  })
}

test "a mail's link leads to the same figures, even for a winner who has to sign in"
    with test_tabs {
  play(() => {
    since = close_and_mail(with_three_bids().pat, 1)
    tab = open_tab(inbox("ann", since)[0].cut_text("https://app.example").1 else panic("no link"))
    sign_in_by_form(tab, "ann", "a-password")
    expect tab.is_visible("You won room for 600 messages")
    expect tab.texts(css(".own dd")) == ["48", "30", "12"]
  })
}

// ## Standing bids

test "a standing bid's mail says what will be left of it, or that nothing will" {
  play(() => {
    pat = started()
    pat.send(Server.credits.grant([id_of(pat, "admin")], 1_000))
    stand(pat, 1, 2_350, 10)
    expect inbox("admin", close_and_mail(pat, 1)) == [
      """
        Day 1: you won room for 1,000 messages
        Hello Pat,

        You won room on day 1 for “News”.

        Messages won: 1,000
        Price per 100: 1 credit
        You paid: 10 credits
        Deposit held: 50 credits
        Bounces allowed, if you send them all: 20
        A list is dirty if over 2% of what's actually sent bounces.

        Once you've sent them all, 1,350 messages will be left of your standing bid.

        See day 1: https://app.example/ramp/1
        """,
    ]

    pat.send(reporting(pat, 1, [(1_000, 0)]))
    expect inbox("admin", close_and_mail(pat, 2)) == [
      """
        Day 2: you won room for 1,400 messages
        Hello Pat,

        You won room on day 2 for “News”.

        Messages won: 1,400
        Price per 100: 1 credit
        You paid: 14 credits
        Deposit held: 70 credits
        Bounces allowed, if you send them all: 28
        Bounces allowed, if you send the 1,350 that you have left: 27
        A list is dirty if over 2% of what's actually sent bounces.

        Once you've sent them all, nothing will be left of your standing bid.

        See day 2: https://app.example/ramp/2
        """,
    ]
  })
}

// As `with_three_bids`, but Bo's 700 at 8 is the day's bid of a standing one.
fn with_bo_standing(left: Int) -> Coop {
  coop = with_three_bids()
  stand(coop.bo, 1, left, 8, limit: 700)
  coop
}

test "the postmaster's copy is the same whether or not a bid is standing" {
  play(() => {
    (left, rest) = each((2_350, "1,950 messages"), (601, "201 messages"))
    since = close_and_mail(with_bo_standing(left).pat, 1)
    expect inbox("admin", since) == both_copies and inbox("ann", since) == [anns_mail]
    expect since.places_reached("{rest} will be left") == [:mail("bo@example.com")]
  })
}

test "mail that's waiting leaves out a standing bid that's stopped meanwhile" {
  play(() => {
    Coop { pat, bo, .. } = with_bo_standing(2_350)
    set_peer("smtp", :down)
    since = close_and_mail(pat, 1)
    bo.send(stopping(bo))
    set_peer("smtp", :ok)
    wait(1h)
    expect inbox("bo", since) == [bos_mail] and inbox("admin", since) == both_copies
  })
}

// ## Trouble with mail

test "closing doesn't wait for the relay, and the mail goes when it's back, even after a restart" {
  set_time_limit(2m)
  play(() => {
    pat = with_three_bids().pat
    set_peer("smtp", each(:down, :stall, :status(451), :status(550)))
    before = Clock.now()
    pat.send(Server.rounds.close(1))
    expect Clock.now() - before < 1s

    wait(1m)
    kill()
    start([])
    wait(each(1m, 100h))
    since = checkpoint()
    set_peer("smtp", :ok)
    wait(1h)
    expect tally(since) == "admin 2, ann 1, bo 1"
    expect inbox("ann", since) == [anns_mail] and inbox("admin", since) == both_copies
  })
}

test "what hasn't gone when the results are entered never goes, though the next day's mail does" {
  play(() => {
    Coop { pat, cy, .. } = with_three_bids()
    set_peer("smtp", :down)
    since = close_and_mail(pat, 1)
    pat.send(reporting(pat, 1, [(600, 0), (400, 0)]))
    bid(cy, 2, 300, 3)
    _ = close_and_mail(pat, 2)
    set_peer("smtp", :ok)
    wait(24h)
    expect tally(since) == "admin 1, cy 1"
    expect since.places_reached("Day 1").is_empty()
  })
}

// The scene plays the relay. A mail has only gone once a line with just a dot has ended it.
test "a mail that a slow relay has begun to take is broken off if the results are entered" {
  play(() => {
    start(["SMTP=127.0.0.1:2525"])
    scenarios.listen_at("relay", 2525)
    pat = with_pats_bid()
    pat.send(Server.rounds.close(1))
    for line in ["220 ready", "250 hello", "250 sender", "250 recipient"] {
      expect not scenarios.write("relay", "{line}\r\n", 1s).is_empty()
    }

    are_results_in = each(false, true)
    if are_results_in { pat.send(reporting(pat, 1, [(100, 0)])) }
    heard = scenarios.write("relay", "354 go on\r\n", 1s).map(it => it.body).join("")
    expect heard.ends_with("\r\n.\r\n") != are_results_in
  })
}

test "mail that's waiting is dropped for someone who is disabled meanwhile" {
  play(() => {
    (pat, di) = (with_three_bids().pat, joined("di", :postmaster))
    set_peer("smtp", :down)
    since = close_and_mail(di, 1)
    (leaver, expected) = each(("bo", "ann 1, di 1"), ("di", "ann 1, bo 1"))
    pat.send(Server.people.set_disabled(id_of(pat, leaver), true))
    set_peer("smtp", :ok)
    wait(1h)
    expect tally(since) == expected
  })
}

test "someone who was only disabled for the close is never mailed, but their bid carries on" {
  play(() => {
    pat = started()
    stand(funded("ann", 1_000), 1, 2_350, 10)
    pat.send(Server.people.set_disabled(id_of(pat, "ann"), true))
    set_peer("smtp", :down, optional: true)  // No mail is due, so nothing calls the relay.
    since = close_and_mail(pat, 1)
    pat.send(Server.people.set_disabled(id_of(pat, "ann"), false))
    set_peer("smtp", :ok)
    wait(24h)
    expect tally(since) == ""

    pat.send(reporting(pat, 1, [(1_000, 0)]))
    expect position(signed_in("ann")) == "asks 1400, pledges 210; 1350 left at 10"
  })
}

test "whatever fails, each mail goes at least once, and a repeat has the same id" {
  set_time_limit(5m)
  play(() => {
    same_call = with_three_bids().pat.with_header("idempotency-key", "close")
    since = checkpoint()
    simulate(() => {
      _ = same_call.post_call(Server.rounds.close(1))
      wait(1s)
    })

    same_call.send(Server.rounds.close(1))
    wait(1h)
    expect Set.of(inbox("ann", since)) == Set.of([Text(anns_mail)])
    expect Set.of(inbox("bo", since)) == Set.of([Text(bos_mail)])
    expect Set.of(inbox("admin", since)) == Set.of(both_copies)
    expect Set.of(since.outgoing_calls("MAIL").map(it => it.header("message-id"))).size == 4
  })
}

test "with no mail settings it's printed, and with a wrong one the rounds go on without it" {
  play(() => {
    sender = each("", "nobody")
    start(["SMTP=", "SITE_URL=", "MAIL_FROM={sender}"])
    pat = with_pats_bid()
    expect close_and_mail(pat, 1).was_logged("Day 1: you won room for 100 messages")
      == sender.is_empty()
    expect is_mail_waiting() != sender.is_empty()
    pat.send(reporting(pat, 1, [(100, 0)]))
    expect not is_mail_waiting()
  })
}

fn is_mail_waiting() -> Bool {
  scenarios.stored_rows().any(row => row.value.contains("position"))
}
