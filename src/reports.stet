// The postmaster's report of a day's sending, which ends one round and opens the next.
import calls
import server/backend { Staff, Tx }
import ../share/results { Outcome, Report, Sender }
import ../share/terms { Messages, deposit_for }
import ./auction { Award }
import ./ledger
import ./record_checks
import ./renewals
import ./round_checks
import ./rounds
import ./state { State }
import ./winner_mail

// What the postmaster types for one winner.
pub data Figures { key member_id: Text, sent: Messages, bounced: Messages }

// `lines` has each of the day's winners, with the best bid first.
export mutation enter(_: Staff, edit db: State, edit tx: Tx, day: Int, lines: List<Figures>) {
  var round = rounds.round_on(db, day)
  auction = round.auction else fail calls.invalid("Close day {day} before entering its results.")
  if round.outcomes is not none {
    fail calls.invalid("The results for day {day} have already been entered.")
  }

  outcomes = outcomes_for(lines, auction.awards)
  pay_out(edit db, tx, day, auction.awards, outcomes)
  round.outcomes = outcomes
  db.rounds.put(day, round)
  winner_mail.drop_unsent(edit tx, day)

  reports = outcomes.map(outcome => outcome.report)
  rounds.open_next_round(edit db, results.next_allowance(round.allowance, db.goal, reports))
  renewals.carry_on(edit db, tx)

  // These steps lead the prover to the rule that the credits moved as the record shows.
  spec (awards, dues) = (auction.awards, round_checks.payouts(outcomes))
  prove round_checks.touches_only(old db, db, day, awards, dues)
  prove if record_checks.are_orderly(awards) {
    every i, due in dues {
      db.wallet(awards[i].member_id).balance
        == (old db).wallet(awards[i].member_id).balance + due.gain()
    }
  }

  prove db.wallets.has_same_origin((old db).wallets) and db.ledger.has_same_origin((old db).ledger)
  prove if (old db).is_valid() { day == (old db).day and record_checks.are_orderly(awards) }
  prove if (old db).is_valid() and round_checks.credits_follow_record(old db, db) returns follows {
    follows
  }
}

// There's a line for each winner, who sent no more than they won, and bounced no more than that.
pub spec fn are_possible(lines: [Figures], awards: [Award]) -> Bool {
  lines.size <= awards.size and every i, award in awards {
    if i < lines.size {
      award.messages > 0
        and lines[i].member_id == award.member_id
        and lines[i].bounced <= lines[i].sent <= award.messages
    } else {
      award.messages == 0
    }
  }
}

// Each winner is judged by the figures that were typed under their own id.
fn outcomes_for(lines: [Figures], awards: [Award]) -> List<Outcome> {
  require awards.sum(award => i128(award.messages)) <= terms.max_messages
  claim never panics
  claim if succeeds {
    result.size == lines.size <= awards.size and every i, line in lines {
      line.member_id == awards[i].member_id
        and line.sent == result[i].report.sent
        and line.bounced == result[i].report.bounced
    }
  }

  claim if succeeds { are_shares_covered(result) }
  claim succeeds or not record_checks.are_orderly(awards) or not are_possible(lines, awards)
  claim if succeeds and record_checks.are_orderly(awards) {
    record_checks.is_settled_fairly(awards, result)
  }

  first_loser = awards.find_where(award => award.messages == 0) else awards.size
  prove first_loser <= terms.max_messages by {
    sum_bounds(awards[..first_loser], it => it.messages, 1, 1_000_000)
    prove awards[..first_loser].sum(it => it.messages) <= awards.sum(it => it.messages)
  }

  results.settle(senders_from(lines, awards[..first_loser]))
}

fn senders_from(lines: [Figures], winners: [Award]) -> List<Sender> {
  claim never panics
  claim succeeds
    == (lines.size == winners.size and every i, line in lines {
      line.member_id == winners[i].member_id and line.bounced <= line.sent <= winners[i].messages
    })

  claim if succeeds {
    result.size == winners.size and every i, sender in result {
      sender.deposit == deposit_for(winners[i].messages)
        and sender.report.sent == lines[i].sent
        and sender.report.bounced == lines[i].bounced
    }
  }

  if lines.map(line => line.member_id) != winners.map(award => award.member_id) {
    fail calls.invalid("Enter one line for each of the day's winners.")
  }

  var senders = List<Sender>()
  for i, award in winners {
    Figures { sent, bounced, .. } = lines[i]
    if sent > award.messages {
      fail calls.invalid(
        "They won room for only {award.messages.with_commas()}.",
        field: "lines[{i}].sent",
      )
    }

    if bounced > sent {
      fail calls.invalid("That's more than they sent.", field: "lines[{i}].bounced")
    }

    senders.push(Sender { deposit: deposit_for(award.messages), report: Report { sent, bounced } })
  }

  senders
}

// Lost deposits pass through the pot, so they all go in before any share comes out. It's inline
// so that progress.stet can prove that it never panics.
inline fn pay_out(edit db: State, tx: Tx, day: Int, awards: [Award], outcomes: [Outcome]) {
  require outcomes.size <= awards.size
  require are_shares_covered(outcomes)

  for at, outcome in outcomes {
    invariant db.pot == (old db).pot + outcomes[..at].sum(it => it.forfeit)
    invariant if (old db).has_whole_books() { db.has_whole_books() }
    invariant round_checks.touches_only(old db, db, day, awards, round_checks.payouts(outcomes))
    invariant if record_checks.are_orderly(awards) {
      every i, it in outcomes {
        spec (was, now) = ((old db).wallet(awards[i].member_id), db.wallet(awards[i].member_id))
        if i < at {
          now.balance == was.balance + it.refund
            and now.deposit == was.deposit - it.refund - it.forfeit
        } else {
          now == was
        }
      }
    }

    ledger.move(edit db, tx, awards[at].member_id, :refund, outcome.refund, day)
    ledger.move(edit db, tx, awards[at].member_id, :forfeit, outcome.forfeit, day)
  }

  spec refunded = db
  for at, outcome in outcomes {
    invariant db.pot >= outcomes[at..].sum(it => it.share)
    invariant at == outcomes.size or db.pot >= outcomes[at].share
    invariant if (old db).has_whole_books() { db.has_whole_books() }
    invariant round_checks.touches_only(old db, db, day, awards, round_checks.payouts(outcomes))
    invariant if record_checks.are_orderly(awards) {
      every i, it in outcomes {
        spec (was, now) = (refunded.wallet(awards[i].member_id), db.wallet(awards[i].member_id))
        now.deposit == was.deposit
          and now.balance == was.balance + if i < at { it.share } else { 0 }
      }
    }

    ledger.move(edit db, tx, awards[at].member_id, :share, outcome.share, day)
  }
}

fn are_shares_covered(outcomes: [Outcome]) -> Bool {
  claim never panics
  claim result == (outcomes.sum(it => it.share) <= outcomes.sum(it => it.forfeit))

  outcomes.sum(it => i128(it.share)) <= outcomes.sum(it => i128(it.forfeit))
}
