// The one function that moves credits.
import server/backend { Tx }
import ../share/movements { Movement }
import ../share/terms { Credits }
import ./state { Entry, State, Wallet }

// The caller has to know that the source holds enough. If it doesn't, this panics, and nothing of
// the change is saved.
pub inline fn move(
  edit db: State,
  tx: Tx,
  member_id: Str,
  movement: Movement,
  amount: Credits,
  day: Int? = none,
) {
  if amount == 0 { return }

  wallet = db.wallet(member_id)
  balance = wallet.balance + movement.gain_for(:balance, amount)
  deposit = wallet.deposit + movement.gain_for(:deposit, amount)
  db.wallets.put(member_id, Wallet { balance, deposit })
  db.pot += movement.gain_for(:pot, amount)
  db.ledger.insert(db.ledger.size() + 1, Entry { at: tx.now, member_id, movement, amount, day })
}
