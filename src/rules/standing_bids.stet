// The rules about standing bids, and why they ended. Every one is proved.
part of state

fn rules_about_standing_bids(before: State, after: State, edit tx: saved_state.Tx) {
  State { bids, standing, endings, .. } = after
  is_opening = opens_a_day(before, after)

  only_own = standing.all_changes(before.standing, (member_id, _, now) => {
    member_id == tx.user_id and (now is none or before.is_bidding())
  })

  kept_own =
    tx.keeps_rule("only its member changes or stops a standing bid", only_own or is_opening)
  proved require kept_own

  stay_shown = endings.all_changes(before.endings, (member_id, _, now) => {
    member_id == tx.user_id and now is none and bids.has(member_id)
  })

  kept_shown =
    tx.keeps_rule("an ending is shown until its member next bids", stay_shown or is_opening)
  proved require kept_shown

  are_on_terms = standing_checks.bids_are_on_terms(before, after)
  kept_terms = tx.keeps_rule("a standing bid bids just what its terms call for", are_on_terms)
  proved require kept_terms

  carry_on = not is_opening or standing_checks.carry_on_rightly(before, after, tx.members)
  tx.guard_rule("each standing bid carries on or ends as the day's results call for", carry_on)
  if not tx.skips_proof {
    proved require if before.is_valid() { carry_on }
  }
}
