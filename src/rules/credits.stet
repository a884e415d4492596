// The rules about credits and the ledger. Every one is proved.
part of state

fn rules_about_credits(before: State, after: State, edit tx: saved_state.Tx) {
  State { wallets, ledger, .. } = after
  is_postmaster = is_by_postmaster(tx)

  only_gives = wallets.all_changes(before.wallets, (member_id, _, _) => {
    (was, now) = (before.wallet(member_id), after.wallet(member_id))
    member_id == tx.user_id and now.balance <= was.balance and now.deposit == was.deposit
  })

  kept_only_gives =
    tx.keeps_rule("a member can only give away their own credits", only_gives or is_postmaster)
  proved require kept_only_gives

  is_only_added_to = ledger.all_old_rows(before.ledger, _ => false)
  kept_ledger = tx.keeps_rule("the ledger is never rewritten", is_only_added_to)
  proved require kept_ledger

  follow_record = round_checks.credits_follow_record(before, after)
  tx.guard_rule("a day's credits move as its record shows", follow_record)
  if not tx.skips_proof {
    proved require if before.is_valid() { follow_record }
  }

  // A leaver is disabled, or has no account because their invitation was withdrawn.
  are_allowed = ledger.all_changes(before.ledger, (_, _, line) => {
    entry = line else return false
    match entry.movement {
      :gift => entry.member_id == tx.user_id
      :reclaim => is_postmaster and tx.members.get(entry.member_id)?.disabled != false
      else => is_postmaster
    }
  })

  kept_allowed =
    tx.keeps_rule("credits are given by their owner, or taken from a leaver", are_allowed)
  proved require kept_allowed
}

fn invariants_about_credits(before: State, after: State, edit checks: saved_state.Checks) {
  members_gain = after.wallets.total_change(before.wallets, wallet => wallet.total())
  kept_total = checks.keeps_rule(
    "the total of all credits stays fixed",
    members_gain == before.pot - after.pot,
  )
  proved require kept_total

  balances_add_up = after.ledger.totals_match(
    before.ledger,
    key: entry => entry.member_id,
    amount: entry => entry.movement.gain_for(:balance, entry.amount),
    totals: after.wallets,
    totals_before: before.wallets,
    total: wallet => wallet.balance,
  )
  deposits_add_up = after.ledger.totals_match(
    before.ledger,
    key: entry => entry.member_id,
    amount: entry => entry.movement.gain_for(:deposit, entry.amount),
    totals: after.wallets,
    totals_before: before.wallets,
    total: wallet => wallet.deposit,
  )
  kept_ledger =
    checks.keeps_rule("every movement is in the ledger", balances_add_up and deposits_add_up)
  proved require kept_ledger

  is_numbered = after.ledger.size() >= before.ledger.size()
    and after.ledger.all_changes(before.ledger, (number, _, _) => number <= after.ledger.size())
  kept_numbered = checks.keeps_rule("the ledger's lines are numbered in turn", is_numbered)
  proved require kept_numbered

  // This step leads the prover from those rules to a valid state, when a release starts.
  proved require if checks.have_passed() { members_gain == before.pot - after.pot and is_numbered }

  // This could be broken either by raising a bid or by lowering a balance.
  are_covered = after.bids.all_changes(
    before.bids,
    (member_id, _, _) => after.covers_pledge(member_id),
  )
    and after.wallets.all_changes(before.wallets, (member_id, _, _) => {
      after.wallet(member_id).balance >= before.wallet(member_id).balance
        or after.covers_pledge(member_id)
    })

  kept_covered = checks.keeps_rule("nobody pledges credits that they lack", are_covered)
  proved require kept_covered

  are_deposits_right = after.check_deposits(before)
  checks.guard_rule("a deposit is held just while its award is being sent", are_deposits_right)
  proved require if after.is_valid() { are_deposits_right }
}

// This looks inside anyone's bid, so it's private to the invariants.
fn State.covers_pledge(self, member_id: Str) -> Bool {
  sealed = @bids.get(member_id) else return true
  envelope = sealed.read(private_rows.read_as(member_id)) else return false
  envelope.bid.pledge() <= @wallet(member_id).balance
}
