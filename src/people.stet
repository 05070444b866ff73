// What admins do to other people's accounts. They're the only `Staff` here. They can demote or
// disable each other, but nobody can do that to themselves, so an admin is always left.
//
// Nothing here sets a password or an address, since whoever can do that can sign in as anyone, and
// read what's private to them. People choose their own passwords, by a link that's mailed to them.
import calls { Seen }
import fields
import server/backend { After, Staff, Tx }
import server/members
import server/password_reset
import ./account
import ./account_mail
import ../share/roles
import ../share/roles { Role }
import ./rows { UserName }
import ./state { database, State }

// If the role went to whoever joined first, a stranger could take over a new server. If no admin
// can sign in, a new ADMIN_EMAIL adds another, who can then disable the old ones.
pub fn add_first_admin() {
  members.add_admin_from_env_with(
    "ADMIN_EMAIL",
    "ADMIN_PASSWORD",
    database,
    Role.admin.rank(),
    (draft, admin) => {
      draft.state.names.insert(admin.id, next_admin_name(draft.state, admin.id))
    },
  )
}

// Returns the first of "Admin", "Admin 2" and so on that they may be given.
fn next_admin_name(db: State, id: Str) -> UserName {
  var name = "Admin", number = 1
  loop {
    account.check_new_name(db, id, name) catch _ {
      number += 1
      name = "Admin {number}"
      continue
    }

    return name
  }
}

// `invited_by` is the name of whoever sent their invitation, while that's waiting.
pub data Person {
  key id: Text,
  name: Text,
  email: Text,
  role: Role,
  is_invited: Bool,
  invited_by: Text?,
  is_disabled: Bool,
  may_change: Bool,
}

pub Person is fields.Fields

export query list(staff: Staff) -> List<Person> {
  database.members().list().items.map(member => Person {
    id: member.id,
    name: account.name_of(database.state(), member.id),
    email: member.name,
    role: roles.with_rank(member.role),
    is_invited: member.invited,
    invited_by: if member.invited { inviter_name(database.state(), member.id) } else { none },
    is_disabled: member.disabled,
    may_change: member.id != staff.id,
  })
}

fn inviter_name(db: State, id: Str) -> Text? { account.name_of(db, try db.inviters.get(id)) }

// Adds a member, and mails them a link. Until they've used it, inviting them again sends a new one.
// Checking the mail settings needs a port, which a transaction can't use. So this returns `After`,
// and Invitation's `save` is the transaction.
export mutation invite(_: Staff, name: UserName, email: Text, role: Role) -> After<Invitation, ()> {
  account_mail.check_can_send()
  After(Invitation { name, email, role })
}

data Invitation { name: UserName, email: Text, role: Role }

Invitation is backend.Change {
  fn save(self, staff: Staff, edit db: State, edit tx: Tx) {
    member = password_reset.invite(edit tx, @email, members.as_staff(staff), database)
    members.set_role(edit tx, member.id, @role.rank(), members.as_staff(staff), database)
    db.inviters.put(member.id, tx.user_id)
    if db.names.get(member.id) == @name { return }

    // The name is stored before it's checked, since that's the order in which the prover can show
    // that `State.rules` holds. That's safe: the check skips this member's own row, and a refusal
    // undoes all of this, so no mail is sent either.
    db.names.put(member.id, @name)
    account.check_new_name(db, member.id, @name)
  }
}

// Removes someone who hasn't accepted, which ends their link and frees their address.
export mutation withdraw(staff: Staff, edit db: State, edit tx: Tx, id: Text) {
  members.withdraw_invitation(edit tx, id, members.as_staff(staff), database)
  db.remove_names(id)
  db.inviters.remove(id)
}

// An invitation could be to its sender's own second address, so it ends when their rights do.
fn withdraw_all_from(staff: Staff, edit db: State, edit tx: Tx, sender_id: Str) {
  for (id, inviter_id) in db.inviters.all().to_list() {
    if inviter_id == sender_id and tx.members.get(id)?.invited == true {
      withdraw(staff, edit db, edit tx, id)
    }
  }
}

export mutation rename(
  _: Staff,
  edit db: State,
  edit tx: Tx,
  id: Text,
  seen: Seen<Text>,
  name: UserName,
) {
  claim succeeds == account.may_rename(old db, id, seen.value, name)
  claim if succeeds { db.names.row(id) == name }

  // The members have everyone's address, password and role, and whether they're disabled.
  claim db.differs_only_in_name(old db, id) and identical(tx.members, (old tx).members)

  account.change_name(edit db, edit tx, id, seen, name)
}

export mutation set_role(staff: Staff, edit db: State, edit tx: Tx, id: Text, role: Role) {
  members.set_role(edit tx, id, role.rank(), members.as_staff(staff), database)
  if role is not :admin { withdraw_all_from(staff, edit db, edit tx, id) }
}

// For someone who has left. They're signed out and can't sign in, and their rows stay.
export mutation set_disabled(
  staff: Staff,
  edit db: State,
  edit tx: Tx,
  id: Text,
  is_disabled: Bool,
) {
  if is_disabled {
    members.disable(edit tx, id, members.as_staff(staff), database)
    withdraw_all_from(staff, edit db, edit tx, id)
  } else {
    members.enable(edit tx, id, members.as_staff(staff), database)
  }
}
