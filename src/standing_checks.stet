// Checks what a change does with standing bids. It looks inside them, so the claims in main.stet
// keep it to `State.rules`.
import server/members { Members }
import server/private_rows { Private }
import ../share/standing { Morning }
import ./state { Envelope, StandingBid, State }

// Whenever a standing bid or its day's bid is saved, that bid is the one that its terms call for.
// So it can't be withdrawn and leave the standing bid running.
pub fn bids_are_on_terms(before: State, after: State) -> Bool {
  not after.is_bidding()
    or (after.bids.all_changes(before.bids, (id, _, _) => is_on_terms(after, id))
      and after.standing.all_changes(before.standing, (id, _, _) => is_on_terms(after, id)))
}

pub fn is_on_terms(db: State, member_id: Str) -> Bool {
  standing = opened(db.standing.get(member_id)) else return true
  round = db.rounds.get(db.day) else return false
  bid = standing.terms.bid_for(round.allowance, db.wallet(member_id).balance) else return false
  opened(db.bids.get(member_id)) == Envelope { bid, placed_at: standing.placed_at }
}

// As a day opens, each standing bid takes its next step from its own member's figures, and nobody
// else's standing bid or ending is touched.
pub fn carry_on_rightly(before: State, after: State, accounts: Members) -> Bool {
  allowance = after.rounds.get(after.day)?.allowance else return false
  reports = after.last_reports()

  // Day 1 follows no results.
  have_stepped = after.day == 1 or before.standing.keys_in(:all).all(id => {
    morning = Morning {
      report: reports.get(id),
      is_disabled: accounts.get(id)?.disabled != false,  // or has no account
      balance: after.wallet(id).balance,
      allowance,
    }

    has_stepped(before, after, id, morning)
  })

  have_stepped
    and after.standing.all_changes(before.standing, (id, _, _) => before.standing.has(id))
    and after.endings.all_changes(before.endings, (id, _, _) => before.standing.has(id))
}

pub fn has_stepped(before: State, after: State, id: Str, morning: Morning) -> Bool {
  StandingBid { terms, placed_at } = opened(before.standing.get(id)) else return false
  match terms.next(morning) {
    :carries_on(rest, bid) => opened(after.standing.get(id))
        == StandingBid { terms: rest, placed_at }
      and opened(after.bids.get(id)) == Envelope { bid, placed_at }
      and after.endings.get(id) == before.endings.get(id)
    :ends(ending) => opened(after.endings.get(id)) == ending
      and not after.standing.has(id)
      and not after.bids.has(id)
  }
}

fn opened<T: Copy + Owned>(row: Private<T>?) -> T? {
  sealed = try row
  copy sealed.read(private_rows.read_as(sealed.owner))
}
