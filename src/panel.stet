// Who is on a study's panel.
import calls
import fields
import server/backend { Staff, Tx, User }
import server/members { Members }
import ../share/segment_terms { Segment, label_of }
import ./access
import ./account
import ./roles { Role }
import ./state { AnswerKey, database, State }

pub const max_panel_size = 500

// Names needn't be unique, so each has an address, unless their invitation has been withdrawn.
pub data Tester {
  key id: Text,
  name: Text,
  email: Text?,
  joined: Moment,
  answered: Int,
  segment: Text,
}

pub Tester is fields.Fields

pub data Panel { testers: List<Tester>, segments: List<Segment>, join_code: Text? }

export query get(user: User, study_id: Text) -> Panel {
  shown_to(user, database.state(), database.members(), study_id)
}

pub fn shown_to(user: User, db: State, accounts: Members, study_id: Str) -> Panel {
  // Nobody who is on the panel gets its addresses, whatever their role, and no other tester does.
  claim if succeeds {
    db.seats.row((study_id, user.id)) is none and user.role >= Role.producer.rank()
  }

  // Each address is that of the account that its row stands for.
  claim if succeeds {
    every tester in result.testers { tester.email == accounts.get(tester.id)?.name }
  }

  visit = access.visit(db, user, study_id, :oversee)
  testers = db.seats.all().under(visit.id).map(seat => {
    id = seat.key().1
    Tester {
      id,
      name: db.names.get(id) else "Invitation withdrawn",
      email: accounts.get(id)?.name,
      joined: seat.value(),
      answered: db.answers.count_under(seat.key()),
      segment: label_of(visit.segment_of(db, id)),
    }
  })

  join_code = if visit.may(:manage) { visit.study.join_code } else { none }
  Panel { testers, segments: visit.segments(db), join_code }
}

// Names needn't be unique, so the producer gets an address to tell people apart by.
pub data Candidate { key id: Text, name: Text, email: Text }

export query candidates(staff: Staff, study_id: Text) -> List<Candidate> {
  db = database.state()
  visit = access.visit(db, User.of_staff(staff), study_id, :oversee)
  everyone = database.members().list().items
  everyone
    .filter(member => not roles.is_in_studio(member.role) and not member.disabled)
    .filter(member => not db.bars.has((visit.id, member.id)))
    .map(member => Candidate {
      id: member.id,
      name: account.name_of(db, member.id),
      email: member.name,
    })
}

export mutation add(
  user: User,
  edit db: State,
  edit tx: Tx,
  study_id: Text,
  tester_ids: List<Text>,
) {
  // The studio can see sealed prices, so nobody in it is put on a panel.
  claim if succeeds {
    every id in tester_ids {
      tx.members.get(id) is some(added) and added.role < Role.producer.rank()
    }
  }

  visit = access.visit(db, user, study_id, :manage)
  spec seats_before = db.seats
  for id in tester_ids {
    invariant every key: (Text, Text) {
      db.seats.row(key) == seats_before.row(key)
        or (key.0 == visit.id and db.seats.row(key) is not none and db.bars.row(key) is none)
    }

    member = tx.members.get(id) else fail calls.not_found("One of them no longer has an account.")
    access.check_not_barred(db, visit.id, id, "{account.name_of(db, id)} was")
    access.check_may_be_seated(member.role)
    seat(edit db, visit.id, id, tx.now)
  }
}

pub fn seat(edit db: State, study_id: Str, tester_id: Str, now: Moment) {
  if db.seats.has((study_id, tester_id)) { return }
  if db.seats.count_under(study_id) >= max_panel_size {
    fail calls.invalid("A panel can't have more than {max_panel_size} testers.")
  }

  db.seats.insert((study_id, tester_id), now)
}

export mutation remove(user: User, edit db: State, edit tx: Tx, study_id: Text, tester_id: Text) {
  spec their_seat = (study_id, tester_id)

  // They're off the panel, with the row that stops them coming back by its link.
  claim if succeeds and (old db).seats.row(their_seat) is not none {
    db.seats.row(their_seat) is none and db.removals.row(their_seat) is not none
  }

  // `State.rules` would let a producer remove anyone else too, along with their prices.
  claim db.seats.differs_only_at(old db.seats, their_seat)
  claim every key: AnswerKey {
    if (key.0, key.1) != their_seat { identical(db.answers.row(key), (old db).answers.row(key)) }
  }

  visit = access.visit(db, user, study_id, :manage)
  if not db.seats.has((visit.id, tester_id)) { return }
  db.seats.remove((visit.id, tester_id))
  db.placings.remove((visit.id, tester_id))
  db.removals.put((visit.id, tester_id), tx.now)
  _ = db.answers.remove_range(:under((visit.id, tester_id)))
}

// For someone who is leaving the studio. On a panel where they have a seat, they've only been a
// tester.
pub fn bar_from_unfinished(edit db: State, member_id: Str, now: Moment) {
  spec bars_before = db.bars
  study_ids = db.studies.all().keys()
  for done, study_id in study_ids {
    invariant every place: (Text, Text) {
      (db.bars.row(place) is not none)
        == (bars_before.row(place) is not none
          or (place.1 == member_id
            and study_ids[..done].has(place.0)
            and db.studies.row(place.0)?.stage != :closed
            and db.seats.row(place) is none))
    }

    invariant every place: (Text, Text) {
      db.bars.row(place) == bars_before.row(place) or db.seats.row(place) is none
    }

    key = (study_id, member_id)
    if db.seats.has(key) or db.studies.get(study_id)?.stage == :closed { continue }
    db.bars.put(key, now)
  }
}

// Takes someone whose invitation is being withdrawn off every panel but a closed study's.
pub fn unseat_invitee(edit db: State, tx: Tx, user: User, invitee_id: Str) {
  // The rules go by `tx`, and `User.of_staff` doesn't claim to give the same person.
  require user.id == tx.user_id and user.role == tx.role

  spec seats_before = db.seats
  spec placings_before = db.placings
  for study_id in db.studies.all().keys() {
    invariant every place: (Text, Text) {
      (identical(db.seats.row(place), seats_before.row(place))
          and db.placings.row(place) == placings_before.row(place))
        or (db.seats.row(place) is none
          and db.placings.row(place) is none
          and db.answers.count_under(place) == 0
          and db.studies.row(place.0) is some(study)
          and study.is_run_by(tx.user_id, tx.role)
          and study.stage != :closed)
    }

    key = (study_id, invitee_id)
    if not db.seats.has(key) or db.studies.get(study_id)?.stage == :closed { continue }
    _ = access.visit(db, user, study_id, :manage) catch _ {
      fail calls.forbidden(
        "They're on the panel of a study that you don't run. Ask its producer to remove them first."
      )
    }

    if db.answers.count_under(key) > 0 { panic("an invitee can't sign in to give prices") }
    db.seats.remove(key)
    db.placings.remove(key)
  }
}
