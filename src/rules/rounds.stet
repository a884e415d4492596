// The rules about the rounds, with their awards, results and allowances. Every one is proved.
part of state

fn rules_about_rounds(before: State, after: State, edit tx: saved_state.Tx) {
  kept_referee = tx.keeps_rule(
    "only a postmaster runs the rounds",
    not changes_rounds(before, after) or is_by_postmaster(tx),
  )
  proved require kept_referee

  is_history_fixed = after.rounds.all_changes(before.rounds, (_, old_round, new_round) => {
    was = old_round else return true
    now = new_round else return false
    now.allowance == was.allowance
      and (was.auction is none or now.auction == was.auction)
      and (was.outcomes is none or now.outcomes == was.outcomes)
  })

  kept_history = tx.keeps_rule("what a round has decided never changes", is_history_fixed)
  proved require kept_history

  are_the_bids = round_checks.awards_are_the_bids(before, after)
  kept_bids = tx.keeps_rule("the awards come from the bids that stood", are_the_bids)
  proved require kept_bids

  follows_results = round_checks.ramp_follows_results(before, after)
  tx.guard_rule("the next allowance follows from the day's results", follows_results)
  if not tx.skips_proof {
    proved require if before.is_valid() { follows_results }
  }
}

fn invariants_about_rounds(before: State, after: State, edit checks: saved_state.Checks) {
  awards_fit = after.rounds.all_new_values(
    before.rounds,
    round => (round.auction, round.allowance),
    ((auction, allowance)) => (auction?.awarded() else 0) <= allowance,
  )
  kept_allowance = checks.keeps_rule("awards never exceed the allowance", awards_fit)
  proved require kept_allowance

  are_fair = after.rounds.all_new_values(
    before.rounds,
    round => (round.auction, round.allowance),
    ((auction, allowance)) => record_checks.is_fair(auction else return true, allowance),
  )
  kept_fair = checks.keeps_rule("the best bids get the room, at the clearing price", are_fair)
  proved require kept_fair

  are_orderly = record_checks.check_orderly(after.awards_being_sent())
  checks.guard_rule("nobody has two awards, and the winners come first", are_orderly)
  proved require if after.is_valid() { are_orderly }

  are_settled_fairly = after.rounds.all_changes(before.rounds, (_, _, round) => {
    record_checks.has_fair_outcomes(round else return true)
  })

  checks.guard_rule("each winner's outcome follows from their figures", are_settled_fairly)
  proved require if after.is_valid() { are_settled_fairly }

  are_in_sequence = after.rounds.all_changes(
    before.rounds,
    (day, _, _) => after.is_in_sequence(day),
  )
    and every day in min(before.day, after.day)..=max(before.day, after.day) {
      after.is_in_sequence(day)
    }

  checks.guard_rule("every day but the latest is settled", are_in_sequence)
  proved require if after.is_valid() { are_in_sequence }
}

fn changes_rounds(before: State, after: State) -> Bool {
  after.goal != before.goal
    or opens_a_day(before, after)
    or not after.rounds.all_changes(before.rounds, (_, _, _) => false)
}

fn opens_a_day(before: State, after: State) -> Bool { after.day != before.day }
