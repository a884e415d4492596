// Who holds the cooperative's credits, and the ways to move them outside a round.
import calls
import fields
import server/backend { Staff, Tx, User }
import server/members { Member }
import ../share/terms { Amount }
import ./access
import ./account
import ./ledger
import ./state { database, State }

pub data Holder { key id: Text, name: Text, balance: Int, deposit: Int, has_left: Bool }
pub data Holdings { pot: Int, holders: List<Holder> }

pub Holder is fields.Fields

// A sealed bid moves no credits, so these figures say nothing about one. Someone who has left is
// listed for as long as they hold any.
export query holdings(_user: User) -> Holdings {
  holdings_of(database.state(), database.members().list().items)
}

// This is apart from the query, which calls the store, so that secrecy.stet can cover it.
pub fn holdings_of(db: State, accounts: [Member]) -> Holdings {
  // Every credit is shown once, with its owner, even if the accounts were read at another moment.
  claim result.pot == db.pot
  claim result.holders.sum(it => it.balance + it.deposit) == db.wallets.sum(it => it.total())
  claim every it in result.holders {
    it.balance == db.wallet(it.id).balance and it.deposit == db.wallet(it.id).deposit
  }

  everyone = accounts.map(member => Holder {
    id: member.id,
    name: account.name_of(db, member.id),
    balance: db.wallet(member.id).balance,
    deposit: db.wallet(member.id).deposit,
    has_left: member.disabled,
  })

  holders = everyone.filter(holder => not holder.has_left or holder.balance + holder.deposit > 0)
  Holdings { pot: db.pot, holders }
}

// Gives `amount` to each of these members, or to none of them if the pot can't cover it.
export mutation grant(
  _: Staff,
  edit db: State,
  edit tx: Tx,
  member_ids: List<Text>,
  amount: Amount,
) {
  recipients = Set.of(member_ids)
  if recipients.size == 0 { fail calls.invalid("Choose at least one member.") }

  check_can_grant(tx, recipients, amount, db.pot)
  grant_each(edit db, tx, recipients, amount)
}

// Every refusal comes before any credits move, so that secrecy.stet can compare them.
fn check_can_grant(tx: Tx, recipients: Set<Text>, amount: Amount, pot: Int) {
  for member_id in recipients {
    if tx.members.get(member_id)?.disabled != false {
      fail calls.invalid("Someone that you chose is no longer a member.")
    }
  }

  if amount * recipients.size > pot {
    fail calls.invalid("The pot holds only {pot.with_noun("credit", "credits")}.", field: "amount")
  }
}

fn grant_each(edit db: State, tx: Tx, recipients: Set<Text>, amount: Amount) {
  for member_id in recipients { ledger.move(edit db, tx, member_id, :grant, amount) }
}

export mutation give_back(user: User, edit db: State, edit tx: Tx, amount: Amount) {
  pledge = access.own_envelope(db, user)?.bid.pledge() else 0
  spare = db.wallet(user.id).balance - pledge
  if amount > spare {
    fail calls.invalid(
      "You can spare only {spare.with_noun("credit", "credits")}.",
      field: "amount",
    )
  }

  ledger.move(edit db, tx, user.id, :gift, amount)
}

// Returns to the pot the balance of someone who has left.
export mutation reclaim(_: Staff, edit db: State, edit tx: Tx, member_id: Text) {
  if tx.members.get(member_id)?.disabled != true {
    fail calls.invalid("Credits can only be taken back from someone who has been disabled.")
  }

  // Asking about just this member's bid would tell the postmaster whether they have one.
  if db.bids.size() > 0 {
    fail calls.invalid(
      "Bids are sealed, and one may be theirs. Try again once the round is closed."
    )
  }

  return_balance(edit db, tx, member_id)
}

pub fn return_balance(edit db: State, tx: Tx, member_id: Str) {
  require not db.bids.has(member_id)

  ledger.move(edit db, tx, member_id, :reclaim, db.wallet(member_id).balance)
}
