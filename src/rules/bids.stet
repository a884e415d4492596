// The rules about the sealed bids of the open round. Every one is proved.
part of state

fn rules_about_bids(before: State, after: State, edit tx: saved_state.Tx) {
  State { day, rounds, bids, .. } = after

  is_closing = before.is_bidding() and rounds.get(before.day)?.auction is not none
  are_rightful = if is_closing {
    bids.size() == 0
  } else if opens_a_day(before, after) {
    bids.all_changes(before.bids, (member_id, _, _) => before.standing.has(member_id))
  } else {
    bids.all_changes(
      before.bids,
      (member_id, _, _) => member_id == tx.user_id and before.is_bidding(),
    )
  }

  kept_own_bid = tx.keeps_rule("only its member changes a bid, while bidding is open", are_rightful)
  proved require kept_own_bid

  // This isn't an invariant, since a larger bid that an earlier release saved still stands.
  bids_fit = bids.all_changes(before.bids, (_, _, new_bid) => {
    sealed = new_bid else return true
    envelope = sealed.read(private_rows.read_as(sealed.owner)) else return false
    rounds.get(day) is some(round) and envelope.bid.messages <= round.allowance
  })

  kept_fit = tx.keeps_rule("a new or changed bid fits in its day's allowance", bids_fit)
  proved require kept_fit
}

fn invariants_about_bids(after: State, edit checks: saved_state.Checks) {
  are_timely = after.bids.size() == 0 or after.is_bidding()
  checks.guard_rule("there are only sealed bids while the bidding is open", are_timely)
  proved require if after.is_valid() { are_timely }
}
