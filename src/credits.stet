// Who holds the cooperative's credits.
import fields
import server/backend { User }
import ./account
import ./state { database }

pub data Holder { key id: Text, name: Text, balance: Int, deposit: Int, has_left: Bool }
pub data Holdings { pot: Int, holders: List<Holder> }

pub Holder is fields.Fields

// A sealed bid moves no credits, so these figures say nothing about one. Someone who has left is
// listed for as long as they hold any.
export query holdings(_user: User) -> Holdings {
  db = database.state()
  everyone = database.members().list().items.map(member => Holder {
    id: member.id,
    name: account.name_of(db, member.id),
    balance: db.wallet(member.id).balance,
    deposit: db.wallet(member.id).deposit,
    has_left: member.disabled,
  })

  holders = everyone.filter(holder => not holder.has_left or holder.balance + holder.deposit > 0)
  Holdings { pot: db.pot, holders }
}
