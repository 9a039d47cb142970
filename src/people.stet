// What instructors do to other people's accounts, including each other's. Nobody can change their
// own, so an instructor is always left.
//
// Nothing here sets a password or an address, since whoever can do that can sign in as anyone, and
// read what's private to them. People choose their own passwords, by a link that's mailed to them.
import calls
import fields
import server/backend { After, Staff, Tx }
import server/members
import server/password_reset
import ../share/inputs { Name }
import ./account_mail
import ./requests
import ./roles { Role }
import ./state { database, State }

// If the role went to whoever joined first, a stranger could take over a new server. If no
// instructor can sign in, a new INSTRUCTOR_EMAIL adds another, who can then disable the old ones.
pub fn add_first_instructor() {
  members.add_admin_from_env_with(
    "INSTRUCTOR_EMAIL",
    "INSTRUCTOR_PASSWORD",
    database,
    Role.instructor.rank(),
    (draft, instructor) => { draft.state.names.insert(instructor.id, "Instructor") },
  )
}

pub data Person {
  key id: Text,
  name: Text,
  email: Text,
  role: Role,
  is_invited: Bool,
  is_disabled: Bool,
  may_change: Bool,
}

pub Person is fields.Fields

export query list(staff: Staff) -> List<Person> {
  database.members().list().items.map(member => Person {
    id: member.id,
    name: database.state().name_of(member.id),
    email: member.name,
    role: roles.with_rank(member.role),
    is_invited: member.invited,
    is_disabled: member.disabled,
    may_change: member.id != staff.id,
  })
}

export query email_of(_: Staff, id: Text) -> Text {
  database.members().get(id)?.name else fail calls.not_found("There's no such person.")
}

// Adds a member, and mails them a link. Until they've used it, inviting them again sends a new one.
// Checking the mail settings needs a port, which a transaction can't use. So this returns `After`,
// and Invitation's `save` is the transaction.
export mutation invite(_: Staff, name: Name, email: Text, role: Role) -> After<Invitation, ()> {
  account_mail.check_can_send()
  After(Invitation { name, email, role })
}

data Invitation { name: Name, email: Text, role: Role }

Invitation is backend.Change {
  fn save(self, staff: Staff, edit db: State, edit tx: Tx) {
    claim db.differs_only_in_names(old db)

    member = password_reset.invite(edit tx, @email, members.as_staff(staff), database)
    give_role(edit tx, staff, member.id, @role)
    db.names.put(member.id, @name)
  }
}

// Removes someone who hasn't accepted, which ends their link and frees their address.
export mutation withdraw(staff: Staff, edit db: State, edit tx: Tx, id: Text) {
  members.withdraw_invitation(edit tx, id, members.as_staff(staff), database)
  if db.has_been_observed(id) or db.has_recorded(id) {
    fail calls.invalid("They're named in an observation. You can disable them instead.")
  }

  db.names.remove(id)
}

export mutation set_role(staff: Staff, edit _db: State, edit tx: Tx, id: Text, role: Role) {
  claim identical(_db, old _db)

  give_role(edit tx, staff, id, role)
}

pub fn give_role(edit tx: Tx, staff: Staff, id: Str, role: Role) {
  members.set_role(edit tx, id, role.rank(), members.as_staff(staff), database)
}

// For someone who has left. They're signed out and can't sign in, and their observations stay.
export mutation set_disabled(
  staff: Staff,
  edit db: State,
  edit tx: Tx,
  id: Text,
  is_disabled: Bool,
) {
  if is_disabled {
    members.disable(edit tx, id, members.as_staff(staff), database)
    if id == tx.user_id { panic("nobody can disable themselves") }  // A proof isn't told so.
    requests.cancel_all_by(edit db, id)
  } else {
    members.enable(edit tx, id, members.as_staff(staff), database)
  }
}
