// What the server saves, and the rules that it follows. Rows are held in memory, and each change is
// synced to a log on disk before the reply is sent.
part validity

import server/members
import server/private_rows { Private }
import server/saved_state
import server/store
import ../share/movements { Movement }
import ../share/results { Outcome, Report }
import ../share/standing { Ending, Standing }
import ../share/terms { Bid, Credits, Price, Volume, deposit_for, max_messages, total_credits }
import ./auction { Award }
import ./names { has_taken_anothers }
import ./records
import ./renewals
import ./roles { Role }
import ./turns

// A form shows the message that follows each `where`.
pub type UserName = Text
  where not it.is_blank() and it.char_count() <= 100, "Enter a name of up to 100 characters."

// `deposit` is what's held against bounces until the day's results are in. It isn't in `balance`.
pub data Wallet { balance: Credits = 0, deposit: Credits = 0 }

pub fn Wallet.total(self) -> Int { @balance + @deposit }

// One line of the ledger. `day` is the round that it belongs to, if any.
pub data Entry { at: Moment, member_id: Text, movement: Movement, amount: Credits, day: Int? }

pub data Envelope { bid: Bid, placed_at: Moment }

// `placed_at` is when its member last changed it, which each day's bid takes as its own.
pub data StandingBid { terms: Standing, placed_at: Moment }

// `awards` has every bid, with the best first.
pub data Auction { closed_at: Moment, price: Price, awards: List<Award> }

pub fn Auction.awarded(self) -> i128 {
  claim never panics
  claim result == @awards.sum(award => award.messages)

  @awards.sum(award => i128(award.messages))
}

// `auction` is none while the bidding is open, and `outcomes` is none until the results are in.
// The winners come first in the awards, and have an outcome each, in the same order.
pub data Round { allowance: Volume, auction: Auction? = none, outcomes: List<Outcome>? = none }

// What each winner sent, by user id. It's empty until the results are in.
pub fn Round.reports(self) -> Map<Text, Report> {
  spec awards = @auction?.awards else []
  spec outcomes = @outcomes else []
  claim never panics
  claim every id, _ in result {
    any award in awards { award.member_id == id }
  }

  claim if records.are_orderly(awards) {
    every i, award in awards { result.get(award.member_id) == outcomes.get(i)?.report }
  }

  var reports = Map<Text, Report>()
  for at, award in @auction?.awards else [] {
    invariant if records.are_orderly(awards) {
      every i, it in awards {
        reports.get(it.member_id) == if i < at { outcomes.get(i)?.report } else { none }
      }
    }

    if @outcomes?.get(at) is some(outcome) { reports[award.member_id] = outcome.report }
  }

  reports
}

pub type State {
  // By user id. Show these to others, and not email addresses.
  pub names: store.Table<Text, UserName> = store.Table(),
  pub wallets: store.Table<Text, Wallet> = store.Table(),  // by user id
  pub pot: Credits = total_credits,
  pub ledger: store.Table<Int, Entry> = store.Table(),  // by line number, from 1
  pub goal: Volume = max_messages,  // the server's full daily volume
  pub day: Size = 0,  // the latest round, or 0 before the warm-up starts
  pub rounds: store.Table<Int, Round> = store.Table(),  // by day

  // The open round's bids, by user id. They take nothing from a wallet, which everyone can see.
  pub bids: store.Table<Text, Private<Envelope>> = store.Table(),

  // The standing bids that are running, by user id. Each has its day's bid in `bids`, until the
  // close.
  pub standing: store.Table<Text, Private<StandingBid>> = store.Table(),

  // Why each member's standing bid ended by itself, by user id, until they next bid.
  pub endings: store.Table<Text, Private<Ending>> = store.Table(),

  // Who last sent each open invitation, by the invited person's user id. One that an earlier
  // release saved has no row.
  pub senders: store.Table<Text, Text> = store.Table(),
}

pub fn State.is_bidding(self) -> Bool { @rounds.get(@day) is some(round) and round.auction is none }

// There are none while the bidding is open.
pub fn State.awards_being_sent(self) -> List<Award> { @rounds.get(@day)?.auction?.awards else [] }

// What each winner sent on the day before the latest, by user id.
pub fn State.last_reports(self) -> Map<Text, Report> { @rounds.get(@day - 1)?.reports() else Map() }

pub fn State.wallet(self, member_id: Str) -> Wallet { @wallets.get(member_id) else Wallet {} }

pub fn State.is_in_ledger(self, member_id: Str) -> Bool {
  claim result == any number: Int { @ledger.row(number)?.member_id == member_id }

  @ledger.keys_in(:all).any(number => @ledger.get(number)?.member_id == member_id)
}

pub State is store.Tables

pub const database = saved_state.Database<State>.new()

// Users sign in with an email address that they've shown is theirs. Their session is in a cookie.
pub const store_options: saved_state.Options = saved_state.Options {
  members: members.Options {
    token_transport: :cookie,
    names: :confirmed_emails,
    // So that a postmaster who leaves can be removed by another.
    top_role: Role.postmaster.rank(),
  },
}

pub State is saved_state.Stored {
  keeps_members = true
  keeps_jobs = true
  staff_role = Role.postmaster.rank()  // The lowest rank for an export that takes `Staff`.

  // These run after every change. If one is broken, nothing is saved. Here and in `invariants`, the
  // panics that are let off are the store's checks on itself.
  fn rules(before: State, after: State, edit tx: saved_state.Tx) {
    claim never panics except [
      store.panic_rule_is_inconsistent,
      store.panic_row_holds_nan,
      store.panic_key_has_wrong_type,
      store.panic_too_many_rows,
    ]

    State { names, wallets, pot: _, ledger, goal, day, rounds, bids, standing, endings, senders } =
      after
    is_postmaster = tx.role >= Role.postmaster.rank()

    only_own_name = names.all_changes(before.names, (member_id, _, _) => member_id == tx.user_id)
    kept_names =
      tx.keeps_rule("only a postmaster can set someone else's name", only_own_name or is_postmaster)
    proved require kept_names

    // ADMIN_NAME may be anyone's, and it's the only name that someone arrives with by themselves.
    are_apart = names.all_changes(before.names, (member_id, was, _) => {
      is_own_first = was is none and member_id == tx.user_id
      is_own_first or not has_taken_anothers(after, tx.members, member_id, was)
    })

    kept_apart = tx.keeps_rule("nobody is given someone else's name", are_apart)
    proved require kept_apart

    only_gives = wallets.all_changes(before.wallets, (member_id, _, _) => {
      (was, now) = (before.wallet(member_id), after.wallet(member_id))
      member_id == tx.user_id and now.balance <= was.balance and now.deposit == was.deposit
    })

    kept_only_gives =
      tx.keeps_rule("a member can only give away their own credits", only_gives or is_postmaster)
    proved require kept_only_gives

    is_only_added_to = ledger.all_old_rows(before.ledger, _ => false)
    kept_ledger = tx.keeps_rule("the ledger is never rewritten", is_only_added_to)
    proved require kept_ledger

    // A line holds its member's id, and is shown with their name.
    are_still_named = names.all_changes(before.names, (member_id, was, now) => {
      was is none or was == now or not before.is_in_ledger(member_id)
    })

    kept_named = tx.keeps_rule("a name that's in the ledger never changes", are_still_named)
    proved require kept_named

    leaves_rounds = goal == before.goal
      and day == before.day
      and rounds.all_changes(before.rounds, (_, _, _) => false)
    kept_referee =
      tx.keeps_rule("only a postmaster runs the rounds", leaves_rounds or is_postmaster)
    proved require kept_referee

    // A proof can't follow what a change does to the accounts, so this is only checked. It leaves
    // out changes to the rounds, which no unproved rule may refuse.
    are_backed =
      not leaves_rounds or senders.keys_in(:all).all(id => after.is_backed(tx.members, id))
    tx.guard_rule("an invitation is only open while its sender is a postmaster", are_backed)

    only_own_bid = bids.all_changes(
      before.bids,
      (member_id, _, _) => member_id == tx.user_id and before.is_bidding(),
    )
    is_closing = before.is_bidding() and rounds.get(before.day)?.auction is not none
    is_opening = day != before.day
    only_standing =
      bids.all_changes(before.bids, (member_id, _, _) => before.standing.has(member_id))
    kept_own_bid = tx.keeps_rule(
      "only its member changes a bid, while bidding is open",
      if is_closing { bids.size() == 0 } else if is_opening { only_standing } else { only_own_bid },
    )
    proved require kept_own_bid

    only_own_standing = standing.all_changes(before.standing, (member_id, _, now) => {
      member_id == tx.user_id and (now is none or before.is_bidding())
    })

    kept_own_standing = tx.keeps_rule(
      "only its member changes or stops a standing bid",
      only_own_standing or is_opening,
    )
    proved require kept_own_standing

    stay_shown = endings.all_changes(before.endings, (member_id, _, now) => {
      member_id == tx.user_id and now is none and bids.has(member_id)
    })

    kept_shown =
      tx.keeps_rule("an ending is shown until its member next bids", stay_shown or is_opening)
    proved require kept_shown

    are_on_terms = renewals.bids_are_on_terms(before, after)
    kept_terms = tx.keeps_rule("a standing bid bids just what its terms call for", are_on_terms)
    proved require kept_terms

    // This isn't an invariant, since a larger bid that an earlier release saved still stands.
    bids_fit = bids.all_changes(before.bids, (_, _, new_bid) => {
      sealed = new_bid else return true
      envelope = sealed.read(private_rows.read_as(sealed.owner)) else return false
      rounds.get(day) is some(round) and envelope.bid.messages <= round.allowance
    })

    kept_fit = tx.keeps_rule("a new or changed bid fits in its day's allowance", bids_fit)
    proved require kept_fit

    is_history_fixed = rounds.all_changes(before.rounds, (_, old_round, new_round) => {
      was = old_round else return true
      now = new_round else return false
      now.allowance == was.allowance
        and (was.auction is none or now.auction == was.auction)
        and (was.outcomes is none or now.outcomes == was.outcomes)
    })

    kept_history = tx.keeps_rule("what a round has decided never changes", is_history_fixed)
    proved require kept_history

    are_the_bids = turns.awards_are_the_bids(before, after)
    kept_bids = tx.keeps_rule("the awards come from the bids that stood", are_the_bids)
    proved require kept_bids

    follows_results = turns.ramp_follows_results(before, after)
    tx.guard_rule("the next allowance follows from the day's results", follows_results)

    follow_record = turns.credits_follow_record(before, after)
    tx.guard_rule("a day's credits move as its record shows", follow_record)

    carry_on = not is_opening or renewals.carry_on_rightly(before, after, tx.members)
    tx.guard_rule("each standing bid carries on or ends as the day's results call for", carry_on)

    // These three rules are proved of any change to a valid state, and every change leaves it
    // valid.
    if not tx.skips_proof {
      proved require if before.is_valid() { follows_results }
      proved require if before.is_valid() { follow_record }
      proved require if before.is_valid() { carry_on }
      proved require if before.is_valid() { after.is_valid() }
    }

    are_allowed = ledger.all_changes(before.ledger, (_, _, line) => {
      entry = line else return false
      match entry.movement {
        :gift => entry.member_id == tx.user_id
        :reclaim => is_postmaster and tx.members.get(entry.member_id)?.disabled != false
        else => is_postmaster
      }
    })

    kept_allowed =
      tx.keeps_rule("credits are given by their owner, or taken from a leaver", are_allowed)
    proved require kept_allowed
  }

  // These are also tested on the rows that a new release starts with.
  fn invariants(before: State, after: State, edit checks: saved_state.Checks) {
    claim never panics except [store.panic_row_holds_nan, store.panic_key_has_wrong_type]

    members_gain = after.wallets.total_change(before.wallets, wallet => wallet.total())
    kept_total = checks.keeps_rule(
      "the total of all credits stays fixed",
      members_gain == before.pot - after.pot,
    )
    proved require kept_total

    balances_add_up = after.ledger.totals_match(
      before.ledger,
      key: entry => entry.member_id,
      amount: entry => entry.movement.gain_for(:balance, entry.amount),
      totals: after.wallets,
      totals_before: before.wallets,
      total: wallet => wallet.balance,
    )
    deposits_add_up = after.ledger.totals_match(
      before.ledger,
      key: entry => entry.member_id,
      amount: entry => entry.movement.gain_for(:deposit, entry.amount),
      totals: after.wallets,
      totals_before: before.wallets,
      total: wallet => wallet.deposit,
    )
    kept_ledger =
      checks.keeps_rule("every movement is in the ledger", balances_add_up and deposits_add_up)
    proved require kept_ledger

    // This could be broken either by raising a bid or by lowering a balance.
    are_covered = after.bids.all_changes(
      before.bids,
      (member_id, _, _) => after.covers_pledge(member_id),
    )
      and after.wallets.all_changes(before.wallets, (member_id, _, _) => {
        after.wallet(member_id).balance >= before.wallet(member_id).balance
          or after.covers_pledge(member_id)
      })

    kept_covered = checks.keeps_rule("nobody pledges credits that they lack", are_covered)
    proved require kept_covered

    awards_fit = after.rounds.all_new_values(
      before.rounds,
      round => (round.auction, round.allowance),
      ((auction, allowance)) => (auction?.awarded() else 0) <= allowance,
    )
    kept_allowance = checks.keeps_rule("awards never exceed the allowance", awards_fit)
    proved require kept_allowance

    are_fair = after.rounds.all_new_values(
      before.rounds,
      round => (round.auction, round.allowance),
      ((auction, allowance)) => records.is_fair(auction else return true, allowance),
    )
    kept_fair = checks.keeps_rule("the best bids get the room, at the clearing price", are_fair)
    proved require kept_fair

    are_orderly = records.check_orderly(after.awards_being_sent())
    checks.guard_rule("nobody has two awards, and the winners come first", are_orderly)

    are_settled_fairly = after.rounds.all_changes(before.rounds, (_, _, round) => {
      records.has_fair_outcomes(round else return true)
    })

    checks.guard_rule("each winner's outcome follows from their figures", are_settled_fairly)

    are_in_sequence = after.rounds.all_changes(
      before.rounds,
      (day, _, _) => after.is_in_sequence(day),
    )
      and every day in min(before.day, after.day)..=max(before.day, after.day) {
        after.is_in_sequence(day)
      }

    checks.guard_rule("every day but the latest is settled", are_in_sequence)

    are_deposits_right = after.check_deposits(before)
    checks.guard_rule("a deposit is held just while its award is being sent", are_deposits_right)

    is_numbered = after.ledger.size() >= before.ledger.size()
      and after.ledger.all_changes(before.ledger, (number, _, _) => number <= after.ledger.size())
    kept_numbered = checks.keeps_rule("the ledger's lines are numbered in turn", is_numbered)
    proved require kept_numbered

    are_bids_timely = after.bids.size() == 0 or after.is_bidding()
    checks.guard_rule("there are only sealed bids while the bidding is open", are_bids_timely)

    // The invariants only let a valid state through, and those with `guard_rule` never refuse one.
    proved require if before.is_valid() and checks.have_passed() { after.is_valid() }
    proved require if after.is_valid() {
      are_orderly
        and are_settled_fairly
        and are_in_sequence
        and are_deposits_right
        and are_bids_timely
    }
  }
}

// Whether this invitation is still open, and its sender could send it today.
fn State.is_backed(self, accounts: members.Members, invited_id: Str) -> Bool {
  sender_id = @senders.get(invited_id) else return false
  sender = accounts.get(sender_id) else return false
  accounts.get(invited_id)?.invited == true
    and not sender.disabled
    and sender.role >= Role.postmaster.rank()
}

// This looks inside anyone's bid, so it's private to the invariants.
fn State.covers_pledge(self, member_id: Str) -> Bool {
  sealed = @bids.get(member_id) else return true
  envelope = sealed.read(private_rows.read_as(member_id)) else return false
  envelope.bid.pledge() <= @wallet(member_id).balance
}
