// The rules about people's names, and about invitations.
part of state

fn rules_about_people(before: State, after: State, edit tx: saved_state.Tx) {
  State { names, senders, .. } = after

  only_own_name = names.all_changes(before.names, (member_id, _, _) => member_id == tx.user_id)
  kept_own_name = tx.keeps_rule(
    "only a postmaster can set someone else's name",
    only_own_name or is_by_postmaster(tx),
  )
  proved require kept_own_name

  // ADMIN_NAME may be anyone's, and it's the only name that someone arrives with by themselves.
  are_apart = names.all_changes(before.names, (member_id, was, _) => {
    is_own_first = was is none and member_id == tx.user_id
    is_own_first or not has_taken_anothers(after, tx.members, member_id, was)
  })

  kept_apart = tx.keeps_rule("nobody is given someone else's name", are_apart)
  proved require kept_apart

  // A line holds its member's id, and is shown with their name.
  are_still_named = names.all_changes(before.names, (member_id, was, now) => {
    was is none or was == now or not before.is_in_ledger(member_id)
  })

  kept_named = tx.keeps_rule("a name that's in the ledger never changes", are_still_named)
  proved require kept_named

  // NOT PROVED, since a proof can't follow what a change does to the accounts. So it leaves out
  // changes to the rounds, which no unproved rule may refuse.
  are_backed = changes_rounds(before, after)
    or senders.keys_in(:all).all(id => after.is_backed(tx.members, id))
  tx.guard_rule("an invitation is only open while its sender is a postmaster", are_backed)
}

// Whether this invitation is still open, and its sender could send it today.
fn State.is_backed(self, accounts: members.Members, invited_id: Str) -> Bool {
  sender_id = @senders.get(invited_id) else return false
  sender = accounts.get(sender_id) else return false
  accounts.get(invited_id)?.invited == true
    and not sender.disabled
    and sender.role >= Role.postmaster.rank()
}
