// What a winner is told of bounces, both in their mail and on their page.
import ./results { Report, bounce_limit_percent, bounces_allowed }
import ./terms { Messages }

pub const rule = "A list is dirty if over {bounce_limit_percent}% of what's actually sent bounces."

// The bounces that are allowed to a winner who sends `messages`.
pub type Limit {
  pub readonly label: Text,
  pub readonly messages: Messages,
  pub readonly bounces: Messages,
}
  // They're the most that leave that many clean.
  claim every report: Report {
    report.sent != @messages or (report.verdict() is :dirty) == (report.bounced > @bounces)
  }

// `left_before_sending` is of the winner's standing bid, if they have one and are the reader.
pub fn limits_for(won: Messages, left_before_sending: Messages?) -> List<Limit> {
  claim result.map(it => it.messages)
    == if left_before_sending is some(rest) and rest < won { [won, rest] } else { [won] }

  var limits: List<Limit> = [limit_for(won, "them all")]
  if left_before_sending is some(rest) and rest < won {
    limits.push(limit_for(rest, "the {rest.with_commas()} that you have left"))
  }

  limits
}

fn limit_for(messages: Messages, which: Str) -> Limit {
  Limit {
    label: "Bounces allowed, if you send {which}",
    messages,
    bounces: bounces_allowed(messages),
  }
}
