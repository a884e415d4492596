# Reviews

## 2027-01-09, of c4dc61c
I found one small bug, in the bid form. I found none in the credits, the awards, the sealing of bids or the winners' mail.

### Bug: "Keep mine" doesn't keep the number of messages
- **Input.** Day 1 has room for 1,000. Ann has an ordinary bid for 600 at 12, and two windows open. In the first she types 300 under Messages, and doesn't save. In the second she ticks "Keep bidding until it's sent", types 5000 under "Left to send" and saves. Back in the first, "Change bid" is stopped with "Messages: This changed while you were editing". She presses "Keep mine", and then "Change bid" again.
- **The right answer.** Her bid is for 300, since that's what she chose to keep. Or else the form doesn't offer to keep it.
- **What it did.** It said "Your bid for day 1 is sealed", and dropped the 300, just as "Use theirs" does. The standing bid stayed, and at the close she won and paid for 1,000. It's small because the form was by then showing the standing bid, and that it would ask for 1,000.

### For the owner to decide
I saw each of these on the built server. The tickets or NOTES.md allow them all, but they could hurt a member.
1. **The bounces in a winner's mail can be too many for their mailing.** Ann's standing bid has 1,350 left, and wins 1,400. Her mail allows 28 bounces "if you send them all", as the ticket asks. She sends all 1,350 that she has, 28 bounce, and she loses her deposit of 70. Should the mail give the 2% too?
2. **An inferred standing bid can be made to pay more.** Ann is day 2's only bidder, at 20, and day 3 opens with one sealed bid. Bo bids for 100 at 19, wins nothing and pays nothing. Ann pays 285 for her 1,500, where she'd have paid 15. The form only warns that others may infer the bid.
3. **A postmaster can empty the balance of a member who hasn't left.** After a close, Ines disables Ann, takes back her 546 credits and enables her again. The ledger calls that "Returned on leaving", and Ann is signed out but isn't told.
4. **Two names can look exactly alike.** Beside "Ann", an invitation is accepted for "Ann" with a zero-width space, and for "Аnn" with a Cyrillic А. Members see only names, so they can't tell whose bid or grant is whose.

### What I tried
- **The built server, with 16 callers and two postmasters at once,** over 137 days and 12 kills. The total stayed at 100,000, nothing panicked, and the 1,169 mails matched their days' records. Also a visitor's and a member's calls, a repeated call, another member's idempotency key, two postmasters demoting each other, and a data file that was cut short, which it refuses to start on.
- **Mail, to a local relay** that refused, deferred, dropped or stalled some addresses among good ones, also after an outage and a restart. The good ones always arrived. Also wrong mail settings, international addresses, names with line breaks or 100 emoji, and the link that `stet run` prints.
- **Size:** an allowance of 1,000,000 with every credit pledged, a search of 30,000 ledger lines (8 ms), and the screens with 27 bidders and 121 days.
- **The page:** switching, stopping and withdrawing a bid, two windows, a reload while typing, being offline across a day, a second person signing in on the same tab, a lost reply to the results, and odd addresses.
