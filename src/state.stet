// What the server saves, and the rules that it follows. Rows are held in memory, and each change is
// synced to a log on disk before the reply is sent.
part validity
part rules/bids, rules/credits, rules/people, rules/rounds, rules/standing_bids

import server/members
import server/private_rows { Private }
import server/saved_state
import server/store
import ../share/movements { Movement }
import ../share/results { Outcome, Report }
import ../share/standing { Ending, Standing }
import ../share/terms { Bid, Credits, Price, Volume, deposit_for, max_messages, total_credits }
import ./auction { Award }
import ./names { has_taken_anothers }
import ./record_checks
import ./roles { Role }
import ./round_checks
import ./standing_checks

// A form shows the message that follows each `where`.
pub type UserName = Text
  where not it.is_blank() and it.char_count() <= 100, "Enter a name of up to 100 characters."

// `deposit` is what's held against bounces until the day's results are in. It isn't in `balance`.
pub data Wallet { balance: Credits = 0, deposit: Credits = 0 }

pub fn Wallet.total(self) -> Int { @balance + @deposit }

// One line of the ledger. `day` is the round that it belongs to, if any.
pub data Entry { at: Moment, member_id: Text, movement: Movement, amount: Credits, day: Int? }

pub data Envelope { bid: Bid, placed_at: Moment }

// `placed_at` is when its member last changed it, which each day's bid takes as its own.
pub data StandingBid { terms: Standing, placed_at: Moment }

// `awards` has every bid, with the best first.
pub data Auction { closed_at: Moment, price: Price, awards: List<Award> }

pub fn Auction.awarded(self) -> i128 {
  claim never panics
  claim result == @awards.sum(award => award.messages)

  @awards.sum(award => i128(award.messages))
}

// `auction` is none while the bidding is open, and `outcomes` is none until the results are in.
// The winners come first in the awards, and have an outcome each, in the same order.
pub data Round { allowance: Volume, auction: Auction? = none, outcomes: List<Outcome>? = none }

// What each winner sent, by user id. It's empty until the results are in.
pub fn Round.reports(self) -> Map<Text, Report> {
  spec awards = @auction?.awards else []
  spec outcomes = @outcomes else []
  claim never panics
  claim every id, _ in result {
    any award in awards { award.member_id == id }
  }

  claim if record_checks.are_orderly(awards) {
    every i, award in awards { result.get(award.member_id) == outcomes.get(i)?.report }
  }

  var reports = Map<Text, Report>()
  for at, award in @auction?.awards else [] {
    invariant if record_checks.are_orderly(awards) {
      every i, it in awards {
        reports.get(it.member_id) == if i < at { outcomes.get(i)?.report } else { none }
      }
    }

    if @outcomes?.get(at) is some(outcome) { reports[award.member_id] = outcome.report }
  }

  reports
}

pub type State {
  // By user id. Show these to others, and not email addresses.
  pub names: store.Table<Text, UserName> = store.Table(),
  pub wallets: store.Table<Text, Wallet> = store.Table(),  // by user id
  pub pot: Credits = total_credits,
  pub ledger: store.Table<Int, Entry> = store.Table(),  // by line number, from 1
  pub goal: Volume = max_messages,  // the server's full daily volume
  pub day: Size = 0,  // the latest round, or 0 before the warm-up starts
  pub rounds: store.Table<Int, Round> = store.Table(),  // by day

  // The open round's bids, by user id. They take nothing from a wallet, which everyone can see.
  pub bids: store.Table<Text, Private<Envelope>> = store.Table(),

  // The standing bids that are running, by user id. Each has its day's bid in `bids`, until the
  // close.
  pub standing: store.Table<Text, Private<StandingBid>> = store.Table(),

  // Why each member's standing bid ended by itself, by user id, until they next bid.
  pub endings: store.Table<Text, Private<Ending>> = store.Table(),

  // Who last sent each open invitation, by the invited person's user id. One that an earlier
  // release saved has no row.
  pub senders: store.Table<Text, Text> = store.Table(),
}

pub fn State.is_bidding(self) -> Bool { @rounds.get(@day) is some(round) and round.auction is none }

// There are none while the bidding is open.
pub fn State.awards_being_sent(self) -> List<Award> { @rounds.get(@day)?.auction?.awards else [] }

// What each winner sent on the day before the latest, by user id.
pub fn State.last_reports(self) -> Map<Text, Report> { @rounds.get(@day - 1)?.reports() else Map() }

pub fn State.wallet(self, member_id: Str) -> Wallet { @wallets.get(member_id) else Wallet {} }

pub fn State.is_in_ledger(self, member_id: Str) -> Bool {
  claim result == any number: Int { @ledger.row(number)?.member_id == member_id }

  @ledger.keys_in(:all).any(number => @ledger.get(number)?.member_id == member_id)
}

pub State is store.Tables

pub const database = saved_state.Database<State>.new()

// Users sign in with an email address that they've shown is theirs. Their session is in a cookie.
pub const store_options: saved_state.Options = saved_state.Options {
  members: members.Options {
    token_transport: :cookie,
    names: :confirmed_emails,
    // So that a postmaster who leaves can be removed by another.
    top_role: Role.postmaster.rank(),
  },
}

// ## Rules
//
// Each subject has a file in rules/. Every rule there is checked before a change is saved, and if
// one is broken, nothing is. The `proved require` under a rule says what's also proved of it:
// - After `keeps_rule`, that no change can break it, whatever rows the change starts from.
// - After `guard_rule`, that no change to a valid state can (validity.stet). That's for a rule
//   whose proof needs facts about the other rows, and it's enough, since the state is always valid.
// - A `guard_rule` with no such line isn't proved. Only the one about invitations is like that.
pub State is saved_state.Stored {
  keeps_members = true
  keeps_jobs = true
  staff_role = Role.postmaster.rank()  // The lowest rank for an export that takes `Staff`.

  // These are about how the rows may change. Here and in `invariants`, the panics that are let off
  // are the store's checks on itself.
  fn rules(before: State, after: State, edit tx: saved_state.Tx) {
    claim never panics except [
      store.panic_rule_is_inconsistent,
      store.panic_row_holds_nan,
      store.panic_key_has_wrong_type,
      store.panic_too_many_rows,
    ]

    // A new table won't compile until it's listed here, so that it isn't left with no rules.
    State {
      names: _,
      senders: _,
      bids: _,
      goal: _,
      day: _,
      rounds: _,
      standing: _,
      endings: _,
      wallets: _,
      pot: _,
      ledger: _,
    } = after

    rules_about_people(before, after, edit tx)
    rules_about_bids(before, after, edit tx)
    rules_about_rounds(before, after, edit tx)
    rules_about_standing_bids(before, after, edit tx)
    rules_about_credits(before, after, edit tx)

    // Every change keeps the state valid. Only a test can skip its proof (package.stet).
    if not tx.skips_proof {
      proved require if before.is_valid() { after.is_valid() }
    }
  }

  // These are about how the rows agree. They're also checked when a new release starts.
  fn invariants(before: State, after: State, edit checks: saved_state.Checks) {
    claim never panics except [store.panic_row_holds_nan, store.panic_key_has_wrong_type]

    invariants_about_bids(after, edit checks)
    invariants_about_rounds(before, after, edit checks)
    invariants_about_credits(before, after, edit checks)

    // They only let a valid state through.
    proved require if before.is_valid() and checks.have_passed() { after.is_valid() }
  }
}

fn is_by_postmaster(tx: saved_state.Tx) -> Bool { tx.role >= Role.postmaster.rank() }
