# Reviews

## 2027-01-09, a second review, of 73e159f
I looked where the first review didn't, and found one bug, in the navigation. I found none in the credits, the awards, the sealing of bids or the accounts. The code hasn't changed since the first review, so its bug is still open too.

### Bug: the Auction tab does nothing
- **Input.** Sign in, as a member or a postmaster. Click Ramp, Credits or Rules in the navigation bar, and then click Auction.
- **The right answer.** The Auction page opens, as each other tab opens its own. It's the only screen where anyone can bid, stop a standing bid or close a round.
- **What it did.** It stayed on the same screen, with no message, every time. The browser's console has "this link has data that doesn't fit in its address, such as an empty part of its path". The tab has no address on any screen, the Tab key skips it, and it's dead in a phone's bottom bar too. The app's name in the header does lead to the page, so nobody is locked out.
- **Where I saw it.** In Chromium, on the servers from `stet build` and `stet release`. In a scene, `started().open_tab("/ramp").click("Auction")` panics with the same words.

### For the owner to decide
I saw both on the built server. README.md and NOTES.md don't clearly rule out either.
1. **A disabled postmaster's invitations still work.** Pat invites a spare address of her own as a postmaster, and Ines disables Pat. Pat then opens the link, signs in as a postmaster and disables Ines. The invitation is listed under People, but with nothing to say who sent it. Should disabling someone end the invitations that they sent?
2. **Inviting an address again can change the name on its ledger lines.** Ines invites Dee and grants her 5,000. Before Dee accepts, Ines invites the same address as Eve. The line that said Dee got 5,000 now says that Eve did, and nothing shows the change. That suits mending a typo, but the ledger is said never to be rewritten.

### What I tried
- **The page, in Chromium:** every screen's links, double clicks, Back after signing out, and numbers such as "1.000" and "1,5" in English and German. Also half-typed results through a reload, Back and a restart, a leaver's credits being returned while a dialog asks about them, 156 people, and a phone's width. A name of 100 letters with no space overflows the gauge's legend and the results form, which I don't count as a bug.
- **The bid form, in scenes:** switching kinds and then reloading, stopping or withdrawing while typing, a close while typing, and a standing bid edited in one window while another changes or stops it.
- **Accounts:** odd addresses, links that were replaced or whose account was disabled, old sessions after enabling or a new password, and an ADMIN_EMAIL that's already a member's.
- **Live updates:** a postmaster's waiting request doesn't end early or show a change when someone changes a bid or stops a standing one.
- **Upgrading:** four 12-day seasons saved by the first version (aba494d), with shared names and oversized bids, opened unchanged and carried on. A tab left open across the upgrade could still bid.
- **Not tried:** backups and the Dockerfile, since this copy of Stet lacks the tool that `stet deploy docker` needs.

## 2027-01-09, of c4dc61c
I found one small bug, in the bid form. I found none in the credits, the awards, the sealing of bids or the winners' mail.

### Bug: "Keep mine" doesn't keep the number of messages
- **Input.** Day 1 has room for 1,000. Ann has an ordinary bid for 600 at 12, and two windows open. In the first she types 300 under Messages, and doesn't save. In the second she ticks "Keep bidding until it's sent", types 5000 under "Left to send" and saves. Back in the first, "Change bid" is stopped with "Messages: This changed while you were editing". She presses "Keep mine", and then "Change bid" again.
- **The right answer.** Her bid is for 300, since that's what she chose to keep. Or else the form doesn't offer to keep it.
- **What it did.** It said "Your bid for day 1 is sealed", and dropped the 300, just as "Use theirs" does. The standing bid stayed, and at the close she won and paid for 1,000. It's small because the form was by then showing the standing bid, and that it would ask for 1,000.

### For the owner to decide
I saw each of these on the built server. The tickets or NOTES.md allow them all, but they could hurt a member.
1. **The bounces in a winner's mail can be too many for their mailing.** Ann's standing bid has 1,350 left, and wins 1,400. Her mail allows 28 bounces "if you send them all", as the ticket asks. She sends all 1,350 that she has, 28 bounce, and she loses her deposit of 70. Should the mail give the 2% too?
2. **An inferred standing bid can be made to pay more.** Ann is day 2's only bidder, at 20, and day 3 opens with one sealed bid. Bo bids for 100 at 19, wins nothing and pays nothing. Ann pays 285 for her 1,500, where she'd have paid 15. The form only warns that others may infer the bid.
3. **A postmaster can empty the balance of a member who hasn't left.** After a close, Ines disables Ann, takes back her 546 credits and enables her again. The ledger calls that "Returned on leaving", and Ann is signed out but isn't told.
4. **Two names can look exactly alike.** Beside "Ann", an invitation is accepted for "Ann" with a zero-width space, and for "Аnn" with a Cyrillic А. Members see only names, so they can't tell whose bid or grant is whose.

### What I tried
- **The built server, with 16 callers and two postmasters at once,** over 137 days and 12 kills. The total stayed at 100,000, nothing panicked, and the 1,169 mails matched their days' records. Also a visitor's and a member's calls, a repeated call, another member's idempotency key, two postmasters demoting each other, and a data file that was cut short, which it refuses to start on.
- **Mail, to a local relay** that refused, deferred, dropped or stalled some addresses among good ones, also after an outage and a restart. The good ones always arrived. Also wrong mail settings, international addresses, names with line breaks or 100 emoji, and the link that `stet run` prints.
- **Size:** an allowance of 1,000,000 with every credit pledged, a search of 30,000 ledger lines (8 ms), and the screens with 27 bidders and 121 days.
- **The page:** switching, stopping and withdrawing a bid, two windows, a reload while typing, being offline across a day, a second person signing in on the same tab, a lost reply to the results, and odd addresses.
