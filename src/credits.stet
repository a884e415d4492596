// Who holds the cooperative's credits, and the ways to move them outside a round.
import calls
import fields
import server/backend { Staff, Tx, User }
import server/members { Member }
import ../share/terms { Amount }
import ./access
import ./account
import ./ledger
import ./membership
import ./state { database, State, Wallet }

pub data Holder { key id: Text, name: Text, balance: Int, deposit: Int, has_left: Bool }
pub data Holdings { pot: Int, holders: List<Holder> }

pub Holder is fields.Fields

// A sealed bid moves no credits, so these figures say nothing about one. Someone who has left is
// listed for as long as they hold any.
export query holdings(_user: User) -> Holdings {
  holdings_of(database.state(), database.members().list().items)
}

// This is apart from the query, which calls the store, so that secrecy.stet can cover it.
pub fn holdings_of(db: State, accounts: [Member]) -> Holdings {
  // Every credit is shown once, with its owner, even if the accounts were read at another moment.
  spec with_members = db.wallets.entries().sum(it => it.1.total())
  claim result.pot == db.pot
  claim result.holders.sum(it => it.balance + it.deposit) == with_members
  claim every it in result.holders {
    it.balance == db.wallet(it.id).balance and it.deposit == db.wallet(it.id).deposit
  }

  current = Set.of(accounts.filter(member => not member.disabled).map(member => member.id))
  var wallets = db.wallets.all().to_list().filter(((_, wallet)) => wallet.total() > 0)
  for id in current {
    invariant wallets.sum(it => it.1.total()) == with_members
    invariant every it in wallets { it.1 == db.wallet(it.0) }

    if db.wallet(id).total() == 0 { wallets.push((id, Wallet {})) }
  }

  holders = wallets.map(((id, wallet)) => Holder {
    id,
    name: account.name_of(db, id),
    balance: wallet.balance,
    deposit: wallet.deposit,
    has_left: not current.has(id),
  })

  Holdings { pot: db.pot, holders: holders.sorted_by(holder => holder.id[..]) }
}

// Gives `amount` to each of these members, or to none of them if the pot can't cover it.
export mutation grant(
  _: Staff,
  edit db: State,
  edit tx: Tx,
  member_ids: List<Text>,
  amount: Amount,
) {
  claim if succeeds {
    every id: Text {
      spec was = (old db).wallet(id)
      db.wallet(id).deposit == was.deposit
        and db.wallet(id).balance == was.balance + if member_ids.has(id) { amount } else { 0 }
    }
  }

  recipients = Set.of(member_ids)
  if recipients.size == 0 { fail calls.invalid("Choose at least one member.") }

  check_can_grant(tx, recipients, amount, db.pot)
  grant_each(edit db, tx, recipients, amount)
}

// Every refusal comes before any credits move, so that secrecy.stet can compare them.
fn check_can_grant(tx: Tx, recipients: Set<Text>, amount: Amount, pot: Int) {
  for member_id in recipients {
    if membership.has_left(tx.members, member_id) {
      fail calls.invalid("Someone that you chose is no longer a member.")
    }
  }

  if amount * recipients.size > pot {
    fail calls.invalid("The pot holds only {pot.with_noun("credit", "credits")}.", field: "amount")
  }
}

fn grant_each(edit db: State, tx: Tx, recipients: Set<Text>, amount: Amount) {
  for member_id in recipients {
    invariant every id: Text {
      spec was = (old db).wallet(id)
      spec is_done = recipients.has(id) and not _rest.has(id)
      db.wallet(id).deposit == was.deposit
        and db.wallet(id).balance == was.balance + if is_done { amount } else { 0 }
    }

    ledger.move(edit db, tx, member_id, :grant, amount)
  }
}

export mutation give_back(user: User, edit db: State, edit tx: Tx, amount: Amount) {
  pledge = access.own_envelope(db, user)?.bid.pledge() else 0
  spare = db.wallet(user.id).balance - pledge
  if amount > spare {
    fail calls.invalid(
      "You can spare only {spare.with_noun("credit", "credits")}.",
      field: "amount",
    )
  }

  ledger.move(edit db, tx, user.id, :gift, amount)
}

// Returns to the pot the balance of someone who has been disabled.
export mutation reclaim(_: Staff, edit db: State, edit tx: Tx, member_id: Text) {
  // Withdrawing an invitation has already returned its credits, so an id with no account is
  // refused.
  if not membership.is_disabled(tx.members, member_id) {
    fail calls.invalid("Credits can only be taken back from someone who has been disabled.")
  }

  // Asking about just this member's bid would tell the postmaster whether they have one.
  if db.bids.size() > 0 {
    fail calls.invalid(
      "Bids are sealed, and one may be theirs. Try again once the round is closed."
    )
  }

  return_balance(edit db, tx, member_id)
}

// This also serves for someone whose invitation has just been withdrawn.
pub fn return_balance(edit db: State, tx: Tx, member_id: Str) {
  has_left = membership.has_left(tx.members, member_id)
  if not has_left or db.bids.has(member_id) { panic("this is only for a leaver who has no bid") }

  ledger.move(edit db, tx, member_id, :reclaim, db.wallet(member_id).balance)
}
