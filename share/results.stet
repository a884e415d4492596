// What a day's sending does to the deposits and to the next allowance. The page uses this too, to
// show the postmaster what her figures will do before she saves them.
import ./terms { Credits, Messages, Volume, block_size, max_messages }

pub const bounce_limit_percent = 2

// What the mail server logged for one winner.
pub data Report { sent: Messages, bounced: Messages } where bounced <= sent

pub table Verdict | label: Str | tone: Literal {
  clean           | "Clean"    | "success"
  dirty           | "Dirty"    | "danger"
  unsent          | "Not sent" | "muted"
}

pub fn Report.verdict(self) -> Verdict {
  claim (result is :dirty) == (@bounced * 50 > @sent)  // That's more than 2%.
  claim (result is :unsent) == (@sent == 0)

  if @sent == 0 { return :unsent }
  if @bounced * 100 > @sent * bounce_limit_percent { :dirty } else { :clean }
}

// The most bounces that still leave a list clean.
pub fn bounces_allowed(sent: Messages) -> Messages {
  claim result * 50 <= sent < (result + 1) * 50

  sent * bounce_limit_percent / 100
}

// One dirty list spoils the day, however much else was sent cleanly.
pub fn day_verdict(reports: [Report]) -> Verdict {
  if reports.any(report => report.verdict() is :dirty) { return :dirty }
  if reports.any(report => report.verdict() is :clean) { :clean } else { :unsent }
}

// ## Deposits

pub data Sender { deposit: Credits, report: Report }

// What becomes of one sender's deposit, and what they get of the others'.
pub data Outcome {
  report: Report,
  verdict: Verdict,
  refund: Credits,
  forfeit: Credits,
  share: Size,
}

// Gives an outcome for each sender, in order. What's forfeited and not shared stays in the pot.
pub fn settle(senders: [Sender]) -> List<Outcome> {
  require senders.size <= max_messages  // Each has room for at least one.
  claim never panics
  claim result.size == senders.size
  claim every i, sender in senders {
    spec outcome = result[i]
    outcome.report == sender.report
      and outcome.verdict == sender.report.verdict()
      and outcome.refund + outcome.forfeit == sender.deposit
  }

  // Only a dirty sender loses anything, and the clean ones share that equally, rounding down.
  spec lost = result.sum(outcome => outcome.forfeit)
  spec clean_senders = result.count(outcome => outcome.verdict is :clean)
  claim every outcome in result {
    match outcome.verdict {
      :clean => outcome.forfeit == 0 and outcome.share == lost / clean_senders
      :dirty => outcome.refund == 0 and outcome.share == 0
      :unsent => outcome.forfeit == 0 and outcome.share == 0
    }
  }

  // The pot never pays for anyone's share.
  claim result.sum(outcome => outcome.share) <= result.sum(outcome => outcome.forfeit)

  sharers = clean_count(senders)
  share = if sharers == 0 { 0 } else { forfeited(senders) / sharers }
  var outcomes = List<Outcome>()
  for at, sender in senders {
    invariant outcomes.sum(outcome => outcome.share) == share * clean_count(senders[..at])

    outcomes.push(outcome_for(sender, share))
  }

  outcomes
}

fn forfeited(senders: [Sender]) -> Size {
  senders.sum(sender => if sender.report.verdict() is :dirty { sender.deposit } else { 0 })
}

fn clean_count(senders: [Sender]) -> Size {
  senders.count(sender => sender.report.verdict() is :clean)
}

fn outcome_for(sender: Sender, share: Size) -> Outcome {
  Sender { deposit, report } = sender
  verdict = report.verdict()
  match verdict {
    :clean => Outcome { report, verdict, refund: deposit, forfeit: 0, share }
    :dirty => Outcome { report, verdict, refund: 0, forfeit: deposit, share: 0 }
    :unsent => Outcome { report, verdict, refund: deposit, forfeit: 0, share: 0 }
  }
}

// ## The ramp

// A dirty day takes off a quarter. A clean one adds half of what was sent, and not half of the
// allowance, since receivers only learn from mail that they get.
pub fn next_allowance(allowance: Volume, goal: Volume, reports: [Report]) -> Volume {
  claim never panics
  claim if any report in reports { report.verdict() is :dirty } {
    result < allowance or result == block_size
  } else if allowance < goal and any report in reports { report.sent > 0 } {
    allowance < result <= goal
  } else {
    result == allowance
  }

  // A cut is rounded down to a hundred, and a rise is rounded up, unless the goal stops it.
  spec sent = reports.sum(report => report.sent)
  claim if any report in reports { report.verdict() is :dirty } {
    if allowance == 100 { result == 100 } else { 0 <= 3 * allowance - 4 * result < 400 }
  } else if allowance < goal {
    2 * (result - allowance) < sent + 200 and (result == goal or 2 * (result - allowance) >= sent)
  }

  if day_verdict(reports) is :dirty { return max(1, allowance / block_size * 3 / 4) * block_size }

  // More than twice the goal would earn nothing more.
  counted = Int(min(reports.sum(report => i128(report.sent)), 2 * i128(goal)))
  max(allowance, min(goal, allowance + counted.ceil_div(2 * block_size) * block_size))
}
