// What leaders do to other people's accounts. They can also demote or remove each other. Nobody can
// change their own, so a leader is always left.
//
// Nothing here sets a password or an address, since whoever can do that can sign in as anyone, and
// read what's private to them. People choose their own passwords, by a link that's mailed to them.
import calls
import fields
import server/backend { After, Staff, Tx }
import server/members
import server/password_reset
import ./account
import ./account { UserName }
import ./account_mail
import ./names
import ./roles
import ./roles { Role }
import ./state { database, State }

// If the role went to whoever joined first, a stranger could take over a new server. If no leader
// can sign in, a new ADMIN_EMAIL adds another, who can then disable the old ones.
pub fn add_first_leader() {
  members.add_admin_from_env_with(
    "ADMIN_EMAIL",
    "ADMIN_PASSWORD",
    database,
    Role.leader.rank(),
    (draft, leader) => {
      if draft.tx.role < Role.leader.rank() { panic("the first leader adds themselves") }
      name = names.free_for_leader(draft.state, leader.id)
      draft.state.names.insert(leader.id, name)
      draft.state.crew.insert(leader.id, draft.tx.now)
    },
  )
}

pub data Person {
  key id: Text,
  name: Text,
  email: Text,
  role: Role,
  is_invited: Bool,
  is_disabled: Bool,
  may_change: Bool,
}

pub Person is fields.Fields

export query list(staff: Staff) -> List<Person> {
  database.members().list().items.map(member => Person {
    id: member.id,
    name: account.name_of(database.state(), member.id),
    email: member.name,
    role: roles.with_rank(member.role),
    is_invited: member.invited,
    is_disabled: member.disabled,
    may_change: member.id != staff.id,
  })
}

// Adds a member, and mails them a link. Until they've used it, inviting them again sends a new one.
// Checking the mail settings needs a port, which a transaction can't use. So this returns `After`,
// and Invitation's `save` is the transaction.
export mutation invite(_: Staff, name: UserName, email: Text, role: Role) -> After<Invitation, ()> {
  account_mail.check_can_send()
  After(Invitation { name, email, role })
}

data Invitation { name: UserName, email: Text, role: Role }

Invitation is backend.Change {
  fn save(self, staff: Staff, edit db: State, edit tx: Tx) {
    member = password_reset.invite(edit tx, @email, members.as_staff(staff), database)
    members.set_role(edit tx, member.id, @role.rank(), members.as_staff(staff), database)
    names.check_free(db, member.id, @name, field: "name")
    db.names.put(member.id, @name)
    update_crew(edit db, tx, member.id)
  }
}

// Removes someone who hasn't accepted, which ends their link and frees their address.
export mutation withdraw(staff: Staff, edit db: State, edit tx: Tx, id: Text) {
  members.withdraw_invitation(edit tx, id, members.as_staff(staff), database)
  db.names.remove(id)
  update_crew(edit db, tx, id)
}

export mutation let_in(
  staff: Staff,
  edit db: State,
  edit tx: Tx,
  id: Text,
  new_name: UserName? = none,
) {
  // It lets in nobody else, and takes nobody out of the crew.
  claim every other: Text {
    if other != id or (old db).crew.row(other) is not none {
      db.crew.row(other) == (old db).crew.row(other)
    }
  }

  check_waiting(db, tx, id)
  members.set_role(edit tx, id, Role.dancer.rank(), members.as_staff(staff), database)
  update_crew(edit db, tx, id, new_name)
}

export mutation turn_away(staff: Staff, edit db: State, edit tx: Tx, id: Text) {
  // It never shuts out anyone in the crew, or anyone but this newcomer.
  claim before members.disable(_, shut_out, _, _) { shut_out == id }
  claim if (old db).crew.row(id) is not none { fails and members.disable never called }
  claim identical(db.crew, (old db).crew)

  check_waiting(db, tx, id)
  members.disable(edit tx, id, members.as_staff(staff), database)
}

// The screen may not have shown what another leader has decided.
fn check_waiting(db: State, tx: Tx, id: Str) {
  member = tx.members.get(id) else fail calls.not_found("That account has gone.")
  name = account.name_of(db, id)
  if db.crew.has(id) {
    fail calls.invalid("{name} has already been let in, and stays in the crew.")
  }

  if member.disabled {
    fail calls.invalid("{name} has already been turned away or removed.")
  }
}

// For "Make a leader" and "Make a dancer". The crew follows from the roles, so giving one to a
// newcomer lets them in too. That still works because "Let in" used to send it, as a page that has
// stayed open may do. To let someone in, use `let_in`, which first checks that they're waiting.
export mutation set_role(
  staff: Staff,
  edit db: State,
  edit tx: Tx,
  id: Text,
  role: Role,
  new_name: UserName? = none,
) {
  members.set_role(edit tx, id, role.rank(), members.as_staff(staff), database)
  update_crew(edit db, tx, id, new_name)
}

// For someone who has left. They're signed out and can't sign in, and their rows stay. A leader
// comes back as a dancer.
export mutation set_disabled(
  staff: Staff,
  edit db: State,
  edit tx: Tx,
  id: Text,
  is_disabled: Bool,
  new_name: UserName? = none,
) {
  if is_disabled {
    members.disable(edit tx, id, members.as_staff(staff), database)
  } else {
    // This is done now, and not as they're removed, so that it covers any role they have by then.
    if tx.members.get(id) is some(member) and member.disabled and member.role > Role.dancer.rank() {
      members.set_role(edit tx, id, Role.dancer.rank(), members.as_staff(staff), database)
    }

    members.enable(edit tx, id, members.as_staff(staff), database)
  }

  update_crew(edit db, tx, id, new_name)
}

// Someone is in the crew while they have an account that's enabled and has been let in. They can't
// enter under a name that's taken. `new_name` is for that, and is ignored unless they're entering.
fn update_crew(edit db: State, tx: Tx, id: Str, new_name: UserName? = none) {
  belongs =
    tx.members.get(id) is some(member) and not member.disabled and member.role >= Role.dancer.rank()
  if not belongs {
    db.crew.remove(id)
  } else if not db.crew.has(id) {
    if new_name is some(name) { db.names.put(id, name) }
    names.check_free(db, id, account.name_of(db, id), field: "name")
    db.crew.insert(id, tx.now)
  }
}
