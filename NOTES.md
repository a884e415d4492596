# Notes

## Open questions about the spec
- **Will the postmaster also run this server, or the members' mail?** Then bids aren't sealed from her. They're plain text in the data folder, and a member's password-reset mail lets its reader sign in as them. `stet run` prints those mails. The app takes it that someone who doesn't bid runs both. The alternative is for each member to keep a key, and come back to open their bid at the close.
- **May the postmaster bid?** The brief speaks of "another member's bid", so she is taken to be a member, who bids on the same terms. She also enters the results and grants credits, so every result and every grant is shown to all members. Nothing stops her from granting herself the pot, calling a rival's list dirty and sharing its deposit, or disabling a rival and returning their credits to the pot. The alternative is that postmasters can't bid.
- **Who are "the others" that share a lost deposit?** They're taken to be that day's clean senders, in equal shares. What doesn't divide evenly goes to the pot, and so does all of it if nobody sent cleanly.
- **Is it secret that a bid exists?** What's in it is, and so is whose it is. Everyone sees how many bids have come, so that the postmaster can tell when to close. That count can still give a bidder away, as when only one other member is able to bid.
- **Should a bid for more than the allowance be refused?** It's accepted, and as it can't wholly fit, the price is at least its own. So with room for 1,000, a lone bidder who offers 50 pays 10 credits by asking for 1,000, and 500 by asking for 1,100. The page doesn't warn them.
- **Is the server's clock good enough for ties?** If it's set back by over a minute during a round, a later bid can win a tie. Within one millisecond, the lower account id wins. The alternative is to number the bids as they come, which changes what's saved.
- **May two members have the same name?** They may, and the ledger and the list for granting credits then can't tell them apart. The alternative is to refuse an invitation with a name that's in use.
- **Does the ramp end?** The postmaster sets a goal, which is the server's full daily volume. Clean sending raises the allowance that far and no further, and the rounds go on.

## Rules that must always hold
Who may do what:
- A visitor sees only the sign-in form. People join by the postmaster's invitation.
- A member sees the allowance, every closed round, the ramp, everyone's credits and the ledger. They place, change and withdraw their own bid, and can give their own credits back to the pot.
- Only a postmaster starts the ramp, changes its goal, closes a round, enters its results, grants credits from the pot, and invites or disables people.

Bids and awards:
- Nobody, not even the postmaster, can see another member's bid, or whether they have one, before the round is closed.
- Nobody can place, change or withdraw a bid for someone else, or after the round is closed.
- The awards for a day never add up to more than its allowance.
- Nobody gets room while a higher bid goes short. Nobody gets more than they asked for, or pays more than they offered.
- The awards are the bids that stood at the close, in whole hundreds, and each winner pays what the day's record shows.
- A round with bids can always be closed, and then settled with any possible figures.
- Once a round is closed its awards never change, and nor do its results once they're entered.

Credits:
- Nobody can pledge credits that they lack, even from two windows at once.
- Credits only move between members and the common pot, so their total never changes.
- Outside a round, a current member's credits only go to the pot if they give them.
- Every movement is in the ledger, which is never rewritten.
- A member's deposit is that of their award in the day being sent, and 0 at any other time.
- A clean sender gets their whole deposit back. A dirty sender loses theirs, and gets no share of anyone's.

The ramp:
- A day with a dirty list never raises the allowance, and a day without one never lowers it.

## Other rules that a user would notice
- Rounds are numbered days, and aren't tied to the calendar. Entering one day's results opens the bidding for the next.
- A member has one bid in a round. A round with no bids can't be closed.
- A bid stands even if its member is disabled. The postmaster can return a leaver's credits to the pot only while no bid at all is sealed, so that a refusal doesn't say who has bid.
- A winner who sends nothing gets their deposit back, but no refund of the price and no share. If nobody sends, the allowance stays as it was.
- Results can't say that a winner sent more than they won.
- Withdrawing an invitation returns any credits that were granted with it.
