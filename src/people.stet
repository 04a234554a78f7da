// What the studio does to other people's accounts. Each person there can change those of a lower
// rank, and admins can also demote or disable each other. Nobody can change their own, so an admin
// is always left.
//
// Nothing here sets a password or an address, since whoever can do that can sign in as anyone, and
// read what's private to them. People choose their own passwords, by a link that's mailed to them.
import fields
import server/backend { After, Staff, Tx, User }
import server/members
import server/password_reset
import ./access
import ./account
import ./account { UserName }
import ./account_mail
import ./panel
import ./roles
import ./roles { Role }
import ./state { database, State }

// If the role went to whoever joined first, a stranger could take over a new server. If no admin
// can sign in, a new ADMIN_EMAIL adds another, who can then disable the old ones.
pub fn add_first_admin() {
  members.add_admin_from_env_with(
    "ADMIN_EMAIL",
    "ADMIN_PASSWORD",
    database,
    Role.admin.rank(),
    (draft, admin) => { draft.state.names.insert(admin.id, "Admin") },
  )
}

pub data Person {
  key id: Text,
  name: Text,
  email: Text,
  role: Role,
  is_invited: Bool,
  is_disabled: Bool,
  may_change: Bool,
}

pub Person is fields.Fields

export query list(staff: Staff) -> List<Person> {
  database.members().list().items.map(member => Person {
    id: member.id,
    name: account.name_of(database.state(), member.id),
    email: member.name,
    role: roles.with_rank(member.role),
    is_invited: member.invited,
    is_disabled: member.disabled,
    may_change: member.role < staff.role
      or (member.role == staff.role and staff.role >= Role.admin.rank() and member.id != staff.id),
  })
}

// Adds a member, and mails them a link. Until they've used it, inviting them again sends a new one.
// Checking the mail settings needs a port, which a transaction can't use. So this returns `After`,
// and Invitation's `save` is the transaction.
export mutation invite(_: Staff, name: UserName, email: Text, role: Role) -> After<Invitation, ()> {
  account_mail.check_can_send()
  After(Invitation { name, email, role })
}

data Invitation { name: UserName, email: Text, role: Role }

Invitation is backend.Change {
  fn save(self, staff: Staff, edit db: State, edit tx: Tx) {
    if @role is not :tester { roles.check_at_least(staff.role, :admin) }
    member = password_reset.invite(edit tx, @email, members.as_staff(staff), database)
    assign_role(staff, edit db, edit tx, member.id, @role)
    db.names.put(member.id, @name)
  }
}

// Removes someone who hasn't accepted, which ends their link and frees their address and seats.
export mutation withdraw(staff: Staff, edit db: State, edit tx: Tx, id: Text) {
  members.withdraw_invitation(edit tx, id, members.as_staff(staff), database)
  panel.unseat_invitee(edit db, tx, User.of_staff(staff), id)
  db.names.remove(id)
  db.role_givers.remove(id)
}

export mutation set_role(staff: Staff, edit db: State, edit tx: Tx, id: Text, role: Role) {
  spec leaves_studio = role == :tester
    and (old tx).members.get(id) is some(was)
    and was.role >= Role.producer.rank()
    and not was.invited

  // Leaving the studio bars them from each draft or open study, unless they're on its panel. No
  // other change of role bars anyone.
  claim if succeeds {
    every key: (Text, Text) {
      (db.bars.row(key) is not none)
        == ((old db).bars.row(key) is not none
          or (leaves_studio
            and key.1 == id
            and db.studies.row(key.0)?.stage is some(:draft | :open)
            and db.seats.row(key) is none))
    }
  }

  // So they can't get a seat in any study that they were allowed to watch.
  claim if succeeds and leaves_studio {
    every former: User {
      every study_id: Text {
        if former.id == id and access.visit(old db, former, study_id, :oversee) returns watched {
          watched.study.stage == :closed or db.bars.row((study_id, id)) is not none
        }
      }
    }
  }

  // Nobody is barred from a panel that they're on.
  claim every key: (Text, Text) {
    db.bars.row(key) == (old db).bars.row(key) or db.seats.row(key) is none
  }

  // No panel and no prices change.
  claim identical(db, State { ..old db, bars: db.bars, role_givers: db.role_givers })

  roles.check_at_least(staff.role, :admin)
  match (standing_of(tx, id), role) {
    (some(:in_studio), :tester) => {
      panel.bar_from_unfinished(edit db, id, tx.now)
      change_role(staff, edit db, edit tx, id, role)
    }

    // There's nothing to change. `State.rules` can't see the role that someone had, so it would
    // take saving this one again for a demotion with no bars.
    (some(:tester), :tester) => {}
    else => change_role(staff, edit db, edit tx, id, role)
  }
}

// An invitee has seen nothing yet, whatever their role, so making them a tester bars nobody.
type Standing = invitee | tester | in_studio

fn standing_of(tx: Tx, id: Str) -> Standing? {
  member = try tx.members.get(id)
  if member.invited { return :invitee }
  if roles.is_in_studio(member.role) { :in_studio } else { :tester }
}

fn change_role(staff: Staff, edit db: State, edit tx: Tx, id: Str, role: Role) {
  assign_role(staff, edit db, edit tx, id, role)
  if role != :admin { take_back_roles(staff, edit db, edit tx, id) }
}

// For someone who has left. They're signed out and can't sign in, and their rows stay.
export mutation set_disabled(
  staff: Staff,
  edit db: State,
  edit tx: Tx,
  id: Text,
  is_disabled: Bool,
) {
  if is_disabled {
    members.disable(edit tx, id, members.as_staff(staff), database)
    take_back_roles(staff, edit db, edit tx, id)
  } else {
    members.enable(edit tx, id, members.as_staff(staff), database)
  }
}

// An invitation's studio role is saved with its giver, so that it can be taken back.
fn assign_role(staff: Staff, edit db: State, edit tx: Tx, id: Str, role: Role) {
  members.set_role(edit tx, id, role.rank(), members.as_staff(staff), database)
  if role != :tester and standing_of(tx, id) == :invitee {
    db.role_givers.put(id, staff.id)
  } else {
    db.role_givers.remove(id)
  }
}

// For someone who can't act as an admin any more. Each invitation whose role they were the last to
// give becomes a tester's, or they could get back in by one.
fn take_back_roles(staff: Staff, edit db: State, edit tx: Tx, giver_id: Str) {
  for id in db.role_givers.all().keys() {
    if db.role_givers.get(id) == giver_id and standing_of(tx, id) == :invitee {
      assign_role(staff, edit db, edit tx, id, :tester)
    }
  }
}
