// How far the server has come.
import fields
import server/backend { User }
import ../share/results { Verdict }
import ../share/terms { Volume }
import ./state { Round, State }

// One day of the warm-up. `price` is none until it's closed, and what follows that is none until
// its results are in.
pub data Step {
  key day: Int,
  allowance: Volume,
  price: Int?,
  sent: Int? = none,
  bounced: Int? = none,
  verdict: Verdict? = none,
}

pub Step is fields.Fields

pub data Ramp { goal: Volume, steps: List<Step> }

export query so_far(_user: User, db: State) -> Ramp {
  Ramp { goal: db.goal, steps: db.rounds.all().to_list().map(((day, round)) => step(day, round)) }
}

fn step(day: Int, round: Round) -> Step {
  planned = Step { day, allowance: round.allowance, price: round.auction?.price }
  outcomes = round.outcomes else return planned
  reports = outcomes.map(outcome => outcome.report)
  Step {
    ..planned,
    sent: reports.sum(report => report.sent),
    bounced: reports.sum(report => report.bounced),
    verdict: results.day_verdict(reports),
  }
}
