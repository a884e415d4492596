// What a postmaster does to other people's accounts, including another postmaster's. Nobody can
// change their own, so a postmaster is always left.
//
// Nothing here sets a password or an address, since whoever can do that can sign in as anyone, and
// read what's private to them. People choose their own passwords, by a link that's mailed to them.
import calls
import fields
import logging
import settings
import server/backend { After, Staff, Tx }
import server/members
import server/password_reset
import ./account
import ./account { UserName }
import ./account_mail
import ./credits
import ./names
import ./roles
import ./roles { Role }
import ./state { database, State }

// If the role went to whoever joined first, a stranger could take over a new server. If no
// postmaster can sign in, a new ADMIN_EMAIL adds another, who can then disable the old ones.
pub fn add_first_postmaster() {
  name = admin_name()
  members.add_admin_from_env_with(
    "ADMIN_EMAIL",
    "ADMIN_PASSWORD",
    database,
    Role.postmaster.rank(),
    (draft, postmaster) => { draft.state.names.insert(postmaster.id, name) },
  )
}

const default_name: UserName = "Postmaster"

// ADMIN_NAME never stops the server, since adding a postmaster may be the only way back in.
fn admin_name() -> UserName {
  given = settings.text("ADMIN_NAME") else return default_name
  UserName.of("{given}") else {
    logging.warn("ADMIN_NAME is ignored, since it isn't a name of up to 100 characters")
    default_name
  }
}

pub data Person {
  key id: Text,
  name: Text,
  email: Text,
  role: Role,
  is_invited: Bool,
  invited_by: Text?,  // the name of an open invitation's sender
  is_disabled: Bool,
  may_change: Bool,
}

pub Person is fields.Fields

export query list(staff: Staff) -> List<Person> {
  (accounts, db) = (database.members().list().items, database.state())
  accounts.map(member => Person {
    id: member.id,
    name: account.name_of(db, member.id),
    email: member.name,
    role: roles.with_rank(member.role),
    is_invited: member.invited,
    invited_by: db.senders.get(member.id).map(id => account.name_of(db, id)),
    is_disabled: member.disabled,
    may_change: member.id != staff.id,
  })
}

// Adds a member, and mails them a link. Until they've used it, inviting them again sends a new one.
// Checking the mail settings needs a port, which a transaction can't use. So this returns `After`,
// and Invitation's `save` is the transaction.
export mutation invite(_: Staff, name: UserName, email: Text, role: Role) -> After<Invitation, ()> {
  account_mail.check_can_send()
  After(Invitation { name, email, role })
}

data Invitation { name: UserName, email: Text, role: Role }

Invitation is backend.Change {
  fn save(self, staff: Staff, edit db: State, edit tx: Tx) {
    member = password_reset.invite(edit tx, @email, members.as_staff(staff), database)
    members.set_role(edit tx, member.id, @role.rank(), members.as_staff(staff), database)
    was = db.names.get(member.id)
    db.names.put(member.id, @name)
    db.senders.put(member.id, staff.id)

    // Failing undoes all of the above, so no mail goes out and an earlier link still works.
    if was is some(old_name) and old_name != @name and db.is_in_ledger(member.id) {
      fail calls.invalid(
        "The ledger already names them as {old_name}. Withdraw the invitation, and invite them afresh.",
        field: "name",
      )
    }

    if names.has_taken_anothers(db, tx.members, member.id, was) {
      fail calls.invalid(
        "Someone already has that name. Add something to tell them apart.",
        field: "name",
      )
    }
  }
}

export mutation withdraw(staff: Staff, edit db: State, edit tx: Tx, id: Text) {
  withdraw_each(staff, edit db, edit tx, [id])
}

export mutation set_role(staff: Staff, edit db: State, edit tx: Tx, id: Text, role: Role) {
  members.set_role(edit tx, id, role.rank(), members.as_staff(staff), database)
  if role is :member { withdraw_each(staff, edit db, edit tx, invited_by(db, id)) }
}

// For someone who has left. They're signed out and can't sign in, and their rows stay.
export mutation set_disabled(
  staff: Staff,
  edit db: State,
  edit tx: Tx,
  id: Text,
  is_disabled: Bool,
) {
  if is_disabled {
    members.disable(edit tx, id, members.as_staff(staff), database)
    withdraw_each(staff, edit db, edit tx, invited_by(db, id))
  } else {
    members.enable(edit tx, id, members.as_staff(staff), database)
  }
}

// The ids of those who have an open invitation from this sender.
fn invited_by(db: State, sender_id: Str) -> List<Text> {
  db.senders.keys_in(:all).filter(id => db.senders.get(id) == sender_id)
}

// Removes people who haven't accepted, which ends their links and frees their addresses and their
// names. Those stay saved, as the ledger may mention them. They've never signed in, so have no bid.
fn withdraw_each(staff: Staff, edit db: State, edit tx: Tx, ids: [Text]) {
  for id in ids {
    members.withdraw_invitation(edit tx, id, members.as_staff(staff), database)
    db.senders.remove(id)
  }

  // The credits move once every account has gone, so that the rules can be proved.
  for id in ids { credits.return_balance(edit db, tx, id) }
}
