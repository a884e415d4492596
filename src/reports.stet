// The postmaster's report of a day's sending, which ends one round and opens the next.
import calls
import server/backend { Staff, Tx }
import ../share/results { Outcome, Report, Sender }
import ../share/terms { Messages, deposit_for }
import ./auction { Award }
import ./ledger
import ./rounds
import ./state { State }

// What the postmaster types for one winner.
pub data Figures { key member_id: Text, sent: Messages, bounced: Messages }

// `lines` has each of the day's winners, with the best bid first.
export mutation enter(_: Staff, edit db: State, edit tx: Tx, day: Int, lines: List<Figures>) {
  var round = rounds.round_on(db, day)
  auction = round.auction else fail calls.invalid("Close day {day} before entering its results.")
  if round.outcomes is not none {
    fail calls.invalid("The results for day {day} have already been entered.")
  }

  senders = senders_from(lines, auction.awards.filter(award => award.messages > 0))
  outcomes = results.settle(senders)
  pay_out(edit db, tx, day, lines, outcomes)
  round.outcomes = outcomes
  db.rounds.put(day, round)

  reports = senders.map(sender => sender.report)
  rounds.open_next_round(edit db, results.next_allowance(round.allowance, db.goal, reports))
}

fn senders_from(lines: [Figures], winners: [Award]) -> List<Sender> {
  if lines.map(line => line.member_id) != winners.map(award => award.member_id) {
    fail calls.invalid("Enter one line for each of the day's winners.")
  }

  var senders = List<Sender>()
  for i, award in winners {
    Figures { sent, bounced, .. } = lines[i]
    if sent > award.messages {
      fail calls.invalid(
        "They won room for only {award.messages.with_commas()}.",
        field: "lines[{i}].sent",
      )
    }

    if bounced > sent {
      fail calls.invalid("That's more than they sent.", field: "lines[{i}].bounced")
    }

    senders.push(Sender { deposit: deposit_for(award.messages), report: Report { sent, bounced } })
  }

  senders
}

// Lost deposits pass through the pot, so they all go in before any share comes out.
fn pay_out(edit db: State, tx: Tx, day: Int, lines: [Figures], outcomes: [Outcome]) {
  for i, outcome in outcomes {
    ledger.move(edit db, tx, lines[i].member_id, :refund, outcome.refund, day)
    ledger.move(edit db, tx, lines[i].member_id, :forfeit, outcome.forfeit, day)
  }

  for i, outcome in outcomes {
    ledger.move(edit db, tx, lines[i].member_id, :share, outcome.share, day)
  }
}
