// Proofs that no reply gives away who else has bid, or what. Nothing calls this code. Each proof
// makes the same call on two states that differ only in other members' bids, whatever the caller's
// role. Add each new query to `Replies`, and each new mutation to `Change`.
import calls { Edit, Seen }
import error
import extra/data_table { Query, ServerPage }
import server/backend { Now, Staff, Tx, User }
import server/members { Member, Members }
import ../share/orders { Order }
import ../share/standing { Standing }
import ../share/terms { Amount, Bid, Volume }
import ./access
import ./account
import ./bids
import ./credits
import ./days
import ./letters { Notice }
import ./ramp
import ./renewals
import ./reports { Figures }
import ./rounds
import ./state { State }
import ./statement

// The viewer may know their own bid, and how many are sealed. Everything else about the bids may
// differ, including whose they are, which are standing, and why any ended.
spec fn look_alike_to(viewer: User, one: State, other: State) -> Bool {
  look_alike_but_for_count(viewer, one, other) and one.bids.size() == other.bids.size()
}

spec fn look_alike_but_for_count(viewer: User, one: State, other: State) -> Bool {
  identical(one, State { ..other, bids: one.bids, standing: one.standing, endings: one.endings })
    and access.has_same_rows(one, other, viewer.id)
}

// A refusal could give a secret away too, so those are compared as well.
type Answer<T, E> = replied(T) | refused(E)

fn answer<T, E>(ask: fn() -> T fails E) -> Answer<T, E> {
  :replied(ask() catch refusal { return :refused(refusal) })
}

// ## Queries

data Replies {
  me: account.Me,
  position: bids.Position,
  bid_count: Int,
  holdings: credits.Holdings,
  current: days.Day?,
  so_far: ramp.Ramp,
  statement: ServerPage<statement.Line>,
}

fn replies_to(user: User, db: State, accounts: [Member], query: Query) -> Replies {
  Replies {
    me: account.me(user, db),
    position: bids.mine(user, db),
    bid_count: bids.count(user, db),
    holdings: credits.holdings_of(db, accounts),
    current: days.current(user, db),
    so_far: ramp.so_far(user, db),
    statement: statement.lines(user, db, query),
  }
}

// `accounts` stands for the store's list of members.
pub fn sealed_bid_changes_no_reply(
  one: State,
  other: State,
  viewer: User,
  day: Int,
  accounts: [Member],
  query: Query,
) -> ProofOnly<Bool> fails nothing {
  proved require look_alike_to(viewer, one, other)
  claim result

  first = (
    answer(() => replies_to(viewer, one, accounts, query)),
    answer(() => days.one(viewer, one, day)),
  )
  second = (
    answer(() => replies_to(viewer, other, accounts, query)),
    answer(() => days.one(viewer, other, day)),
  )
  proof_only(identical(first, second))
}

// ## Mutations

pub type Change =
  | place(day: Int, change: Edit<Order?>)
  | withdraw(day: Int, seen: Seen<Bid>)
  | stop(Seen<Standing>)
  | give_back(Amount)
  | grant(member_ids: List<Text>, amount: Amount)
  | reclaim(member_id: Text)
  | return_balance(member_id: Text)  // what withdrawing an invitation does to the credits
  | start(allowance: Volume, goal: Volume)
  | set_goal(Edit<Volume>)
  | close(day: Int)
  | enter(day: Int, lines: List<Figures>)

type Reply = nothing | order(Order?) | goal(Volume) | refused(calls.CallError) | failed(error.Error)

fn reply_to(
  edit db: State,
  edit tx: Tx,
  user: User,
  staff: Staff,
  now: Now,
  change: Change,
) -> Reply {
  make(edit db, edit tx, user, staff, now, change) catch failure {
    match failure {
      calls.CallError(it) => :refused(it)
      error.Error(it) => :failed(it)
    }
  }
}

fn make(edit db: State, edit tx: Tx, user: User, staff: Staff, now: Now, change: Change) -> Reply {
  match change {
    :place(day, edited) => return :order(bids.place(user, now, edit db, day, edited))
    :withdraw(day, seen) => bids.withdraw(user, edit db, day, seen)
    :stop(seen) => bids.stop(user, edit db, seen)
    :give_back(amount) => credits.give_back(user, edit db, edit tx, amount)
    :grant(member_ids, amount) => credits.grant(staff, edit db, edit tx, member_ids, amount)
    :reclaim(member_id) => credits.reclaim(staff, edit db, edit tx, member_id)
    :return_balance(member_id) => credits.return_balance(edit db, tx, member_id)
    :start(allowance, goal) => rounds.start(staff, edit db, allowance, goal)
    :set_goal(goal) => return :goal(rounds.set_goal(staff, edit db, goal))
    :close(day) => rounds.close(staff, edit db, edit tx, day)
    :enter(day, lines) => reports.enter(staff, edit db, edit tx, day, lines)
  }

  :nothing
}

// The caller gets the same reply or refusal, and the states still look alike to them, so no
// later call can tell them apart either. That second part leaves out closing, which is meant to
// show the bids, granting, whose own claim says what it does to the wallets, and results that are
// accepted, which change the count of bids.
pub fn sealed_bid_changes_no_mutation(
  edit one: State,
  edit other: State,
  user: User,
  staff: Staff,
  edit tx: Tx,
  now: Now,
  change: Change,
) -> ProofOnly<Bool> fails nothing {
  proved require look_alike_to(user, one, other) and one.is_valid()
  claim result

  var same_tx = copy tx
  first = reply_to(edit one, edit tx, user, staff, now, change)

  // allow(lost-edit): nothing here is saved
  second = reply_to(edit other, edit same_tx, user, staff, now, change)

  // Closing, which also queues the winners' mail, is only proved if it's taken by itself.
  prove change is :close(_) or identical(first, second) by { cases change }
  prove (first is :nothing) == (second is :nothing) by { cases change }
  prove identical(first, second) by { cases change }
  proof_only(
    identical(first, second)
      and (change is :close(_) | :grant(_, _)
        or (change is :enter(_, _) and first is :nothing)
        or look_alike_to(user, one, other))
  )
}

// Carrying on is the one part of entering results that reads a standing bid. The count of bids is
// all that it lets the viewer tell apart.
pub fn carrying_on_shows_only_in_the_count(
  edit one: State,
  edit other: State,
  viewer: User,
  tx: Tx,
) -> ProofOnly<Bool> fails nothing {
  proved require look_alike_to(viewer, one, other) and one.is_bidding()
  claim result

  renewals.carry_on(edit one, tx)
  renewals.carry_on(edit other, tx)
  proof_only(look_alike_but_for_count(viewer, one, other))
}

// ## Mail

// A postmaster's copy is the same whatever anyone else's standing bid is, and so is the viewer's
// own mail. Which mails are due can't depend on one, since `announce` is only given the awards.
pub fn standing_bid_changes_no_mail(
  one: State,
  other: State,
  viewer: User,
  accounts: Members,
  site_url: Href,
  notice: Notice,
) -> ProofOnly<Bool> fails nothing {
  proved require look_alike_but_for_count(viewer, one, other)
  proved require notice.copy_to is not none
    or one.rounds.row(notice.day)?.auction?.awards.get(notice.position)?.member_id == viewer.id
  claim result

  first = letters.letter_for(one, accounts, site_url, notice)
  second = letters.letter_for(other, accounts, site_url, notice)
  proof_only(identical(first, second))
}
