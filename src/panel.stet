// Who is on a study's panel.
import calls
import fields
import server/backend { Staff, Tx, User }
import ./access
import ./account
import ./roles { Role }
import ./state { database, State }

pub const max_panel_size = 500

pub data Tester { key id: Text, name: Text, joined: Moment, answered: Int }
pub Tester is fields.Fields

pub data Panel { testers: List<Tester>, join_code: Text? }

export query get(user: User, db: State, study_id: Text) -> Panel {
  visit = access.visit(db, user, study_id, :oversee)
  testers = db.seats.all().under(visit.id).map(seat => {
    id = seat.key().1
    Tester {
      id,
      name: account.name_of(db, id),
      joined: seat.value(),
      answered: db.answers.count_under(seat.key()),
    }
  })

  Panel { testers, join_code: if visit.may(:manage) { visit.study.join_code } else { none } }
}

// Names needn't be unique, so the producer gets an address to tell people apart by.
pub data Candidate { key id: Text, name: Text, email: Text }

export query candidates(_: Staff) -> List<Candidate> {
  everyone = database.members().list().items
  everyone
    .filter(member => member.role == Role.tester.rank() and not member.disabled)
    .map(member => Candidate {
      id: member.id,
      name: account.name_of(database.state(), member.id),
      email: member.name,
    })
}

export mutation add(
  user: User,
  edit db: State,
  edit tx: Tx,
  study_id: Text,
  tester_ids: List<Text>,
) {
  visit = access.visit(db, user, study_id, :manage)
  spec seats_before = db.seats
  for id in tester_ids {
    invariant every key: (Text, Text) {
      db.seats.row(key) == seats_before.row(key)
        or (key.0 == visit.id and db.seats.row(key) is not none)
    }

    member = tx.members.get(id) else fail calls.not_found("One of them no longer has an account.")
    access.check_may_be_seated(member.role)
    seat(edit db, visit.id, id, tx.now)
  }
}

pub fn seat(edit db: State, study_id: Str, tester_id: Str, now: Moment) {
  if db.seats.has((study_id, tester_id)) { return }
  if db.seats.count_under(study_id) >= max_panel_size {
    fail calls.invalid("A panel can't have more than {max_panel_size} testers.")
  }

  db.seats.insert((study_id, tester_id), now)
}

export mutation remove(user: User, edit db: State, edit tx: Tx, study_id: Text, tester_id: Text) {
  visit = access.visit(db, user, study_id, :manage)
  if not db.seats.has((visit.id, tester_id)) { return }
  db.seats.remove((visit.id, tester_id))
  db.removals.put((visit.id, tester_id), tx.now)
  _ = db.answers.remove_range(:under((visit.id, tester_id)))
}
