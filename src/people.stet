// What supervisors do to other people's accounts, including each other's. Nobody can change their
// own, so a supervisor is always left.
//
// Nothing here sets a password or an address, since whoever can do that can sign in as anyone.
// People choose their own passwords, by a link that's mailed to them.
import calls
import error
import settings
import server/backend { After, Staff, Tx }
import server/members
import server/password_reset
import ../share/roles { Role }
import ../share/wording
import ./account_mail
import ./state { database, State }

pub type UserName = state.UserName

// If the role went to whoever came first, a stranger could take over a new server. If no supervisor
// can sign in, a new ADMIN_EMAIL adds another, who can then disable the old ones.
pub fn add_first_supervisor() {
  typed: Text = "{settings.text("ADMIN_NAME") else ""}"
  name: UserName = UserName.of(typed) else "Supervisor"
  members.add_admin_from_env_with(
    "ADMIN_EMAIL",
    "ADMIN_PASSWORD",
    database,
    Role.supervisor.rank,
    (draft, supervisor) => {
      // A name is for good, so they mustn't become "Supervisor" over something that they can't see.
      if wording.sets_direction(typed) {
        fail error.new(
          500,
          "ADMIN_NAME has an unseen character that sets the direction of text. Type it afresh.",
        )
      }

      draft.state.give_name(supervisor.id, unused_name(draft.state, draft.tx, supervisor.id, name))
    },
  )
}

// Refusing a name that's taken could leave the office with no supervisor, so this numbers it.
fn unused_name(db: State, tx: Tx, id: Str, wanted: UserName) -> UserName {
  var name: UserName = wanted, number = 1
  while db.namesake(tx, id, name) is not none {
    number += 1
    name = UserName.of("{wanted} ({number})") else "Supervisor ({number})"
  }

  name
}

// `other_roles` are those that they could be given instead.
pub data Person {
  key id: Text,
  name: Text,
  email: Text,
  role: Role,
  other_roles: List<Role>,
  is_retired: Bool,
  is_invited: Bool,
  is_disabled: Bool,
  may_change: Bool,
}

export query list(staff: Staff) -> List<Person> {
  database.members().list().items.map(member => describe(staff, database.state(), member))
}

fn describe(staff: Staff, db: State, member: members.Member) -> Person {
  (id, role) = (member.id, roles.with_rank(member.role))
  Person {
    id,
    name: db.name_of(id),
    email: member.name,
    role,
    other_roles: Role.all.filter(it => it != role and db.role_refusal(staff, id, it) is none),
    is_retired: role is :officer and db.presence_of(staff, id) == :retired,
    is_invited: member.invited,
    is_disabled: member.disabled,
    may_change: id != staff.id,
  }
}

// Adds an account, and mails them a link. Until they've used it, inviting them again sends a new
// one. Checking the mail settings needs a port, which a transaction can't use. So this returns
// `After`, and Invitation's `save` is the transaction.
export mutation invite(_: Staff, name: UserName, email: Text, role: Role) -> After<Invitation, ()> {
  account_mail.check_can_send()
  After(Invitation { name, email, role })
}

data Invitation { name: UserName, email: Text, role: Role }

Invitation is backend.Change {
  fn save(self, staff: Staff, edit db: State, edit tx: Tx) {
    claim if succeeds { db.follows(old db, tx) }

    member = password_reset.invite(edit tx, @email, members.as_staff(staff), database)
    db.give_name(member.id, @name)
    name = db.name_of(member.id)
    if not wording.read_alike(name, @name) {
      fail calls.invalid(
        "That address was invited as {name}. To change the name, withdraw that invitation first.",
        field: "name",
      )
    }

    if db.namesake(tx, member.id, name) is some(taken) {
      fail calls.invalid(
        "Someone is already called {taken}. Add something to tell them apart.",
        field: "name",
      )
    }

    prove db.follows(old db, tx)
    give_role(staff, edit db, edit tx, member.id, @role)
  }
}

// Removes someone who hasn't accepted, which ends their link and frees their address. Their name is
// kept, since the record may mention them.
export mutation withdraw(staff: Staff, edit db: State, edit tx: Tx, id: Text) {
  members.withdraw_invitation(edit tx, id, members.as_staff(staff), database)
  if db.presence_of(staff, id) == :away {
    db.retire(staff, tx, id, "Their invitation was withdrawn.")
  }
}

export mutation set_role(staff: Staff, edit db: State, edit tx: Tx, id: Text, role: Role) {
  give_role(staff, edit db, edit tx, id, role)
}

fn give_role(staff: Staff, edit db: State, edit tx: Tx, id: Str, role: Role) {
  members.set_role(edit tx, id, role.rank, members.as_staff(staff), database)
  if db.role_refusal(staff, id, role) is some(refusal) { fail calls.invalid(refusal) }
  if role is :officer { db.give_place(tx, id) }
}

// Someone who is disabled is signed out and can't sign in, so they mustn't be dealt more files.
export mutation set_disabled(
  staff: Staff,
  edit db: State,
  edit tx: Tx,
  id: Text,
  is_disabled: Bool,
) {
  if is_disabled {
    members.disable(edit tx, id, members.as_staff(staff), database)
    if db.presence_of(staff, id) == :available {
      db.mark_away(staff, tx, id, "Their account was disabled.")
    }
  } else {
    members.enable(edit tx, id, members.as_staff(staff), database)
  }
}
