// What the server saves, and the rules that it follows. Rows are held in memory, and each change is
// synced to a log on disk before the reply is sent.
import server/members
import server/saved_state
import server/store
import ../share/movements { Movement }
import ../share/terms { Credits, total_credits }
import ./roles { Role }

// A form shows the message that follows each `where`.
pub type UserName = Text
  where not it.is_blank() and it.char_count() <= 100, "Enter a name of up to 100 characters."

// `deposit` is what's held against bounces until the day's results are in. It isn't in `balance`.
pub data Wallet { balance: Credits = 0, deposit: Credits = 0 }

pub fn Wallet.total(self) -> Int { @balance + @deposit }

// One line of the ledger. `day` is the round that it belongs to, if any.
pub data Entry { at: Moment, member_id: Text, movement: Movement, amount: Credits, day: Int? }

// How much richer the entry made its member, counting their deposit as theirs.
pub fn Entry.gain(self) -> Int { -@movement.gain_for(:pot, @amount) }

pub type State {
  // By user id. Show these to others, and not email addresses.
  pub names: store.Table<Text, UserName> = store.Table(),
  pub wallets: store.Table<Text, Wallet> = store.Table(),  // by user id
  pub pot: Credits = total_credits,
  pub ledger: store.Table<Int, Entry> = store.Table(),  // by line number, from 1
}

pub fn State.wallet(self, member_id: Str) -> Wallet { @wallets.get(member_id) else Wallet {} }

pub State is store.Tables

pub const database = saved_state.Database<State>.new()

// Users sign in with an email address that they've shown is theirs. Their session is in a cookie.
pub const store_options: saved_state.Options = saved_state.Options {
  members: members.Options {
    token_transport: :cookie,
    names: :confirmed_emails,
    // So that a postmaster who leaves can be removed by another.
    top_role: Role.postmaster.rank(),
  },
}

pub State is saved_state.Stored {
  keeps_members = true
  keeps_jobs = true
  staff_role = Role.postmaster.rank()  // The lowest rank for an export that takes `Staff`.

  // These run after every change. If one is broken, nothing is saved.
  fn rules(before: State, after: State, edit tx: saved_state.Tx) {
    State { names, wallets, pot: _, ledger } = after
    is_postmaster = tx.role >= Role.postmaster.rank()

    only_own_name = names.all_changes(before.names, (member_id, _, _) => member_id == tx.user_id)
    tx.guard_rule("only a postmaster can set someone else's name", only_own_name or is_postmaster)

    only_gives = wallets.all_changes(before.wallets, (member_id, _, _) => {
      (was, now) = (before.wallet(member_id), after.wallet(member_id))
      member_id == tx.user_id and now.balance <= was.balance and now.deposit == was.deposit
    })

    kept_only_gives =
      tx.keeps_rule("a member can only give away their own credits", only_gives or is_postmaster)
    proved require kept_only_gives

    is_only_added_to = ledger.all_old_rows(before.ledger, _ => false)
    kept_ledger = tx.keeps_rule("the ledger is never rewritten", is_only_added_to)
    proved require kept_ledger
  }

  // These are also tested on the rows that a new release starts with.
  fn invariants(before: State, after: State, edit checks: saved_state.Checks) {
    members_gain = after.wallets.total_change(before.wallets, wallet => wallet.total())
    kept_total = checks.keeps_rule(
      "the total of all credits stays fixed",
      members_gain == before.pot - after.pot,
    )
    proved require kept_total

    ledger_adds_up = after.ledger.totals_match(
      before.ledger,
      key: entry => entry.member_id,
      amount: entry => entry.gain(),
      totals: after.wallets,
      totals_before: before.wallets,
      total: wallet => wallet.total(),
    )
    kept_ledger = checks.keeps_rule("every movement is in the ledger", ledger_adds_up)
    proved require kept_ledger
  }
}
