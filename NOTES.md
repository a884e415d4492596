# Notes

## Open questions about the spec
There are none.

## Rules that must always hold
Who may do what:
- A visitor sees only the sign-in form. People join by the postmaster's invitation.
- A member sees the allowance, every closed round, the ramp, everyone's credits and the ledger. They place, change and withdraw their own bid, and can give their own credits back to the pot.
- Only a postmaster starts the ramp, changes its goal, closes a round, enters its results, grants credits from the pot, and invites or disables people.
- A postmaster may bid on the same terms as any member, since every grant and result is public.

Names:
- No invitation gives two people the same name, even from two windows at once. Everyone under People counts, whether active, invited or disabled.
- Saved data with shared names still opens, and ADMIN_NAME never stops the server from starting or from adding a postmaster.

Bids and awards:
- Nobody who uses the app, not even the postmaster, can see another member's bid, or whether they have one, before the round is closed. The count of bids is public, even where that gives a bidder away.
- Nobody can confirm a guess at another member's sealed bid.
- Whoever runs the server, or can read the members' mail, is trusted and shouldn't bid.
- Nobody can place, change or withdraw a bid for someone else, or after the round is closed.
- No bid that's placed or changed asks for more than its day's allowance.
- The awards for a day never add up to more than its allowance.
- A tie goes to the bid that was sealed first by the server's clock, and within one millisecond to the lower account id.
- Nobody gets room while a higher bid goes short. Nobody gets more than they asked for, or pays more than they offered.
- The awards are the bids that stood at the close, in whole hundreds, and each winner pays what the day's record shows.
- A round with bids can always be closed, and then settled with any possible figures.
- Once a round is closed its awards never change, and nor do its results once they're entered.

Credits:
- Nobody can pledge credits that they lack, even from two windows at once.
- Credits only move between members and the common pot, so their total never changes.
- Outside a round, a current member's credits only go to the pot if they give them.
- A leaver's credits can't be taken back while any bid is sealed, so that a refusal doesn't say who has bid.
- Every movement is in the ledger, which is never rewritten.
- A member's deposit is that of their award in the day being sent, and 0 at any other time.
- A clean sender gets their whole deposit back. A dirty sender loses theirs, and gets no share of anyone's.
- The day's clean senders share a lost deposit equally. What doesn't divide evenly goes to the pot, and so does all of it if nobody sent cleanly.

The ramp:
- A day with a dirty list never raises the allowance, and a day without one never lowers it.
- The goal caps the ramp. The rounds go on once it's reached.

## Other rules that a user would notice
- Rounds are numbered days, and aren't tied to the calendar. Entering one day's results opens the bidding for the next.
- A member has one bid in a round. A round with no bids can't be closed.
- A bid that asks for too much room, and pledges too much as well, is refused for the room. A refused change leaves the earlier bid, and its place in a tie.
- A bid for more than the allowance that an earlier release saved stands, and is priced like any bid that doesn't wholly fit. Its member can withdraw it, save it again as it is, or change it to one that fits.
- A bid stands even if its member is disabled.
- A winner who sends nothing gets their deposit back, but no refund of the price and no share. If nobody sends, the allowance stays as it was.
- Results can't say that a winner sent more than they won.
- Withdrawing an invitation frees its name, and returns any credits that were granted with it. Its lines in the ledger keep that name.
- Inviting the same address again may keep its name, even one that it shares. If it's refused for its name, no mail goes out and the earlier link still works.
