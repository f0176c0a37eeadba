// What leaders do to other people's accounts. They can also demote or remove each other. Nobody can
// change their own, so a leader is always left.
//
// Nothing here sets a password or an address, since whoever can do that can sign in as anyone, and
// read what's private to them. People choose their own passwords, by a link that's mailed to them.
import fields
import server/backend { After, Staff, Tx }
import server/members
import server/password_reset
import ./account
import ./account { UserName }
import ./account_mail
import ./names
import ./roles
import ./roles { Role }
import ./state { database, State }

// If the role went to whoever joined first, a stranger could take over a new server. If no leader
// can sign in, a new ADMIN_EMAIL adds another, who can then disable the old ones.
pub fn add_first_leader() {
  members.add_admin_from_env_with(
    "ADMIN_EMAIL",
    "ADMIN_PASSWORD",
    database,
    Role.leader.rank(),
    (draft, leader) => {
      if draft.tx.role < Role.leader.rank() { panic("the first leader adds themselves") }
      name = names.free_for_leader(draft.state, leader.id)
      draft.state.names.insert(leader.id, name)
      draft.state.crew.insert(leader.id, draft.tx.now)
    },
  )
}

pub data Person {
  key id: Text,
  name: Text,
  email: Text,
  role: Role,
  is_invited: Bool,
  is_disabled: Bool,
  may_change: Bool,
}

pub Person is fields.Fields

export query list(staff: Staff) -> List<Person> {
  database.members().list().items.map(member => Person {
    id: member.id,
    name: account.name_of(database.state(), member.id),
    email: member.name,
    role: roles.with_rank(member.role),
    is_invited: member.invited,
    is_disabled: member.disabled,
    may_change: member.id != staff.id,
  })
}

// Adds a member, and mails them a link. Until they've used it, inviting them again sends a new one.
// Checking the mail settings needs a port, which a transaction can't use. So this returns `After`,
// and Invitation's `save` is the transaction.
export mutation invite(_: Staff, name: UserName, email: Text, role: Role) -> After<Invitation, ()> {
  account_mail.check_can_send()
  After(Invitation { name, email, role })
}

data Invitation { name: UserName, email: Text, role: Role }

Invitation is backend.Change {
  fn save(self, staff: Staff, edit db: State, edit tx: Tx) {
    member = password_reset.invite(edit tx, @email, members.as_staff(staff), database)
    members.set_role(edit tx, member.id, @role.rank(), members.as_staff(staff), database)
    names.check_free(db, member.id, @name, field: "name")
    db.names.put(member.id, @name)
    update_crew(edit db, tx, member.id)
  }
}

// Removes someone who hasn't accepted, which ends their link and frees their address.
export mutation withdraw(staff: Staff, edit db: State, edit tx: Tx, id: Text) {
  members.withdraw_invitation(edit tx, id, members.as_staff(staff), database)
  db.names.remove(id)
  update_crew(edit db, tx, id)
}

export mutation set_role(
  staff: Staff,
  edit db: State,
  edit tx: Tx,
  id: Text,
  role: Role,
  new_name: UserName? = none,
) {
  members.set_role(edit tx, id, role.rank(), members.as_staff(staff), database)
  update_crew(edit db, tx, id, new_name)
}

// For someone who has left. They're signed out and can't sign in, and their rows stay. A leader
// comes back as a dancer.
export mutation set_disabled(
  staff: Staff,
  edit db: State,
  edit tx: Tx,
  id: Text,
  is_disabled: Bool,
  new_name: UserName? = none,
) {
  if is_disabled {
    members.disable(edit tx, id, members.as_staff(staff), database)
  } else {
    // This is done now, and not as they're removed, so that it covers any role they have by then.
    if tx.members.get(id) is some(member) and member.disabled and member.role > Role.dancer.rank() {
      members.set_role(edit tx, id, Role.dancer.rank(), members.as_staff(staff), database)
    }

    members.enable(edit tx, id, members.as_staff(staff), database)
  }

  update_crew(edit db, tx, id, new_name)
}

// Someone is in the crew while they have an account that's enabled and has been let in. They can't
// enter under a name that's taken. `new_name` is for that, and is ignored unless they're entering.
fn update_crew(edit db: State, tx: Tx, id: Str, new_name: UserName? = none) {
  belongs =
    tx.members.get(id) is some(member) and not member.disabled and member.role >= Role.dancer.rank()
  if not belongs {
    db.crew.remove(id)
  } else if not db.crew.has(id) {
    if new_name is some(name) { db.names.put(id, name) }
    names.check_free(db, id, account.name_of(db, id), field: "name")
    db.crew.insert(id, tx.now)
  }
}
