# Notes

## Open questions about the spec
None.

## Rules that must always hold
Who may do what:
- A visitor sees only the forms for signing in and choosing a password. The only way to join is by a postmaster's invitation, and never by one whose sender has since been disabled or made a member.
- A member sees the allowance, every closed round, the ramp, everyone's credits and the ledger. A postmaster is a member too, and bids on the same terms.
- Only a postmaster starts the ramp, changes its goal, closes a round, enters its results, grants credits from the pot, and invites or disables people.
- Only its member places, changes or withdraws a bid, and only while the round is open. Nothing bids for them but their own standing bid.

Names:
- No invitation gives two people the same name, even from two windows at once. Everyone under People counts, whether active, invited or disabled.
- Neither ADMIN_NAME nor a name that two people already share stops the server from starting, or from adding a postmaster.

Secrets:
- Before a round is closed, nobody who uses the app, not even a postmaster, can see another member's bid, tell whether they have one, or confirm a guess at it. The count of bids is public, even where that gives a bidder away.
- Apart from that count and the bids that a close opens, nothing that anyone else is sent depends on a standing bid. That includes a postmaster's copy of a winner's mail.
- A leaver's credits can't be taken back while any bid is sealed, so that a refusal doesn't say who has bid.

Bids and awards:
- No bid that's placed, changed or carried on asks for more than its day's allowance.
- A day's awards are the bids that stood at the close, in whole hundreds, and never add up to more than its allowance.
- Nobody gets room while a higher bid goes short. A tie goes to the bid that was sealed first by the server's clock, and within one millisecond to the lower account id. A standing bid counts as sealed when its member last changed it.
- Nobody gets more than they asked for. Each winner pays what the day's record shows, which is never more than they offered.
- A round with bids can always be closed, and then settled with any possible figures, whatever standing bids or trouble with mail there may be.
- Once a round is closed its awards never change, and nor do its results once they're entered.

Standing bids:
- A standing bid only bids on its member's own terms, and never once it has ended or been stopped. That's at their price, and for no more than what's left (rounded up to 100), its daily limit, the day's allowance or what their balance can pledge.
- Its member can stop it at any time. During bidding that withdraws the day's bid, and after the close the award stands.

What a winner is told:
- A mail only tells of room that its winner was awarded, with the figures in that day's record.
- The bounces that a winner is told they're allowed for a number of messages, by mail or on a page, are the most that leave that many clean.

Credits:
- Nobody can pledge credits that they lack, even from two windows at once.
- Credits only move between members and the common pot, so their total never changes. Outside a round, a current member's credits only go to the pot if they give them.
- Every movement is in the ledger, and each line always shows what it first showed, including the name.
- A member's deposit is that of their award in the day being sent, and 0 at any other time.
- A clean sender gets their whole deposit back. A dirty sender loses theirs, and only the day's clean senders share it, equally. What doesn't divide evenly goes to the pot, and so does all of it if nobody sent cleanly.

The ramp:
- A day with a dirty list never raises the allowance, and a day without one never lowers it. It never passes the goal.

## Other rules that a user would notice
Rounds:
- Rounds are numbered days, and aren't tied to the calendar. Entering one day's results opens the bidding for the next, even once the goal is reached.
- A round with no bids can't be closed, and results can't say that a winner sent more than they won.
- A winner who sends nothing gets their deposit back, but no refund of the price and no share. If nobody sends, the allowance stays as it was.

Bids:
- A member has one bid in a round. It stands even if they're disabled.
- A bid that asks for too much room, and pledges too much as well, is refused for the room. A refused change leaves the earlier bid, and its place in a tie.
- A bid for more than the allowance that an earlier release saved is priced like any bid that doesn't wholly fit. Its member can withdraw it, save it again as it is, or change it to one that fits.
- If two windows change a bid, "Keep mine" and "Use theirs" each take its kind together with its size, so an ordinary bid is never mixed with a standing one.

Standing bids:
- A standing bid's bid for the day is only worked out when its member saves it or a day opens, so a grant doesn't raise it until then.
- Saving a standing bid keeps its place in a tie only if neither its terms nor the day's bid changes. Switching between ordinary and standing seals a bid anew, even if the day's bid is the same.
- Between the close and the results, a standing bid pledges nothing, isn't a sealed bid, and can't be changed.
- A stop from a window that's behind still works if only what's left has changed. It's refused if the mailing, the price or the limit has, or if the bid is now an ordinary one. Withdrawing the day's bid stops a standing bid too.
- A standing bid only ends for a disabled member if they're disabled when the results are entered.
- A member is shown why their standing bid ended, and what was left, until a bid of theirs is next accepted. One that they stopped leaves no notice.
- The bounces for what's left of a standing bid aren't on the day's own page, to which a mail links. They leave the Auction page if the standing bid is stopped.

Mail at the close:
- A copy has the subject of the winner's mail, and opens by saying whose it is. The two are sent separately, so a copy doesn't show that the winner's arrived.
- Someone who is disabled at the close isn't mailed, even if they're enabled again that day.
- A mail that had to wait goes by how things stand when it's sent. It leaves out a standing bid that has been stopped since the close. It's dropped if its reader has been disabled, and so is the copy of a disabled winner's.
- A mail gives a name or a mailing on one line, with a space for any line break or control character.

Invitations:
- Withdrawing an invitation frees its name, and returns any credits that were granted with it.
- Inviting the same address again may keep its name, even one that it shares. A name that the ledger has must be typed exactly, spaces included, even if their credits have since been taken back. That refusal comes before the one for a name that's taken.
- An invitation that's refused sends no mail, and leaves the earlier link and its sender as they were. Changing an invited person's role doesn't change their sender either.
- Removing a postmaster also withdraws her invitations that have expired, or whose person has been disabled.
