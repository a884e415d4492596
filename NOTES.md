# Notes

## Open questions about the spec
None.

## Rules that must always hold
Who may do what:
- A visitor sees only the sign-in form. People join by the postmaster's invitation.
- A member sees the allowance, every closed round, the ramp, everyone's credits and the ledger. They place, change and withdraw their own bid, ordinary or standing, and can give their own credits back to the pot.
- Only a postmaster starts the ramp, changes its goal, closes a round, enters its results, grants credits from the pot, and invites or disables people.
- A postmaster may bid on the same terms as any member, since every grant and result is public.
- Nobody joins by an invitation whose sender has since been disabled or made a member.

Names:
- No invitation gives two people the same name, even from two windows at once. Everyone under People counts, whether active, invited or disabled.
- Saved data with shared names still opens, and ADMIN_NAME never stops the server from starting or from adding a postmaster.

Bids and awards:
- Nobody who uses the app, not even the postmaster, can see another member's bid, or whether they have one, before the round is closed. The count of bids is public, even where that gives a bidder away.
- Nobody can confirm a guess at another member's sealed bid.
- Whoever runs the server, or can read the members' mail, is trusted and shouldn't bid.
- Nobody can place, change or withdraw a bid for someone else, or after the round is closed. Only a member's own standing bid bids for them.
- No bid that's placed, changed or carried on asks for more than its day's allowance.
- The awards for a day never add up to more than its allowance.
- A tie goes to the bid that was sealed first by the server's clock, and within one millisecond to the lower account id. A standing bid counts as sealed when its member last changed it.
- Nobody gets room while a higher bid goes short. Nobody gets more than they asked for, or pays more than they offered.
- The awards are the bids that stood at the close, in whole hundreds, and each winner pays what the day's record shows.
- A round with bids can always be closed, and then settled with any possible figures.
- Once a round is closed its awards never change, and nor do its results once they're entered.

Standing bids:
- A standing bid only bids on its member's own terms, and never once it has ended or been stopped. That's at their price, and for no more than what's left (rounded up to 100), its daily limit, the day's allowance or what their balance can pledge.
- Apart from the count of bids and the bids that a close opens, nothing that anyone else is sent, even a postmaster, depends on a standing bid. So a postmaster's copy of a winner's mail never tells of one.
- No standing bid can keep a round from being closed, or its results from being entered.
- Its member can stop it at any time. During bidding that withdraws the day's bid, and after the close the award stands.

Mail at the close:
- A mail only tells of room that its winner was awarded, with the figures in that day's record.
- The bounces that a winner is told they're allowed for a number of messages, by mail or on a page, are the most that leave that many clean.
- No trouble with mail keeps a round from being closed, or its results from being entered.

Credits:
- Nobody can pledge credits that they lack, even from two windows at once.
- Credits only move between members and the common pot, so their total never changes.
- Outside a round, a current member's credits only go to the pot if they give them.
- A leaver's credits can't be taken back while any bid is sealed, so that a refusal doesn't say who has bid.
- Every movement is in the ledger, which is never rewritten.
- A line in the ledger always shows the name that it first showed.
- A member's deposit is that of their award in the day being sent, and 0 at any other time.
- A clean sender gets their whole deposit back. A dirty sender loses theirs, and gets no share of anyone's.
- The day's clean senders share a lost deposit equally. What doesn't divide evenly goes to the pot, and so does all of it if nobody sent cleanly.

The ramp:
- A day with a dirty list never raises the allowance, and a day without one never lowers it.
- The goal caps the ramp. The rounds go on once it's reached.

## Other rules that a user would notice
- Rounds are numbered days, and aren't tied to the calendar. Entering one day's results opens the bidding for the next.
- A member has one bid in a round. A round with no bids can't be closed.
- A bid that asks for too much room, and pledges too much as well, is refused for the room. A refused change leaves the earlier bid, and its place in a tie.
- A bid for more than the allowance that an earlier release saved stands, and is priced like any bid that doesn't wholly fit. Its member can withdraw it, save it again as it is, or change it to one that fits.
- A losing bid may raise what a standing bid pays, up to its own price.
- A bid stands even if its member is disabled. A standing bid only ends for that if they're disabled when the results are entered.
- A standing bid's bid for the day is only worked out when its member saves it or a day opens, so a grant doesn't raise it until then.
- Saving a standing bid keeps its place in a tie only if neither its terms nor the day's bid changes. Switching between ordinary and standing seals a bid anew, even if the day's bid is the same.
- Between the close and the results, a standing bid can be stopped but not changed. It pledges nothing then, and isn't a sealed bid.
- If two windows change a bid, "Keep mine" and "Use theirs" each take its kind together with its size, so an ordinary bid is never mixed with a standing one.
- A stop from a window that's behind still works if only what's left has changed. It's refused if the mailing, the price or the limit has, or if the bid is now an ordinary one. Withdrawing the day's bid stops a standing bid too.
- A member is shown why their standing bid ended, and what was left, until a bid of theirs is next accepted. One that they stopped leaves no notice.
- A copy has the subject of the winner's mail, and opens by saying whose it is. The two are sent separately, so a copy doesn't show that the winner's arrived.
- A mail that had to wait goes by how things stand when it's sent. It leaves out a standing bid that has been stopped since the close. It's dropped if its reader has been disabled, and so is the copy of a disabled winner's.
- Someone who is disabled at the close isn't mailed, even if they're enabled again that day.
- The bounces for what's left of a standing bid are on the Auction page, and not on the day's own page, to which a mail links. They go if the standing bid is stopped.
- A mail gives a name or a mailing on one line, with a space for any line break or control character.
- A winner who sends nothing gets their deposit back, but no refund of the price and no share. If nobody sends, the allowance stays as it was.
- Results can't say that a winner sent more than they won.
- Withdrawing an invitation frees its name, and returns any credits that were granted with it. Its lines in the ledger keep that name.
- The name that the ledger has for an invited person has to be typed exactly, spaces included, even if their credits have since been taken back. That refusal comes before the one for a name that's taken.
- Inviting the same address again may keep its name, even one that it shares. If it's refused for its name, no mail goes out and the earlier link still works.
- Removing a postmaster also withdraws her invitations that have expired, or whose person has been disabled. Changing an invited person's role doesn't change who sent their invitation, and nor does an invitation that's refused.
