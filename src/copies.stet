// Copying a study, by itself or with its panel.
import server/backend { Tx, User }
import ../share/segment_terms { Segment }
import ../share/study_terms { StudyDetails, Title }
import ./access
import ./access { saved_segment }
import ./roles { Role }
import ./state { State, Study }

// The copy is a new draft, which is theirs and has its link off. Every other study, including the
// original, stays as it was.
pub spec fn adds_own_draft(before: State, after: State, user: User, new_id: Str) -> Bool {
  before.studies.row(new_id) is none
    and after.studies.differs_only_at(before.studies, new_id)
    and after.studies.row(new_id) is some(draft)
    and draft.stage == :draft
    and draft.producer_id == user.id
    and draft.join_code is none
}

// The copy gets each of the original's segments, and no other study's segments change.
pub spec fn repeats_segments(before: State, after: State, id: Str, new_id: Str) -> Bool {
  every key: (Text, Text) {
    after.segments.row(key)
      == if key.0 == new_id and before.segments.row((id, key.1)) is some(name) {
        some(name)
      } else {
        before.segments.row(key)
      }
  }
}

// Both kinds of copy begin with this. It starts a draft with the study's details, add-ons and
// segments, and seats nobody. The segments keep their ids, since those give their order, and
// `with_panel` places testers by them.
pub fn start_draft(user: User, edit db: State, edit tx: Tx, id: Text) -> Text {
  claim succeeds == (access.visit(old db, user, id, :oversee) returns _)
  claim identical(db, State { ..old db, studies: db.studies, segments: db.segments })
  claim if succeeds { adds_own_draft(old db, db, user, result) }
  claim if succeeds { repeats_segments(old db, db, id, result) }

  visit = access.visit(db, user, id, :oversee)
  original = visit.study
  title = Title.of("{original.details.title} (copy)") else original.details.title
  details = StudyDetails { ..original.details, title }
  new_id = tx.new_id()
  db.studies.insert(new_id, Study { producer_id: user.id, details, add_ons: original.add_ons })
  spec segments_before = db.segments
  segments = visit.segments(db)
  for done, segment in segments {
    invariant every key: (Text, Text) {
      is_copied = key.0 == new_id and segments[..done].any(earlier => earlier.id == key.1)
      db.segments.row(key) == segments_before.row(if is_copied { (id, key.1) } else { key })
    }

    db.segments.put((new_id, segment.id), segment.name)
  }

  prove every segment_id: Text {
    if segments_before.row((id, segment_id)) is some(name) {
      segments.has(Segment { id: segment_id, name })
    }
  }

  new_id
}

// ## With its panel, to ask the same testers again

// Why someone on a panel isn't put on its copy's.
pub type Reason = disabled | in_studio | withdrawn

// A name goes when its invitation is withdrawn.
pub data LeftOut { key id: Text, name: Text?, reason: Reason }

pub data Copied { study_id: Text, count: Int, left_out: List<LeftOut> }

// The rule in NOTES.md. It doesn't use `reason_to_leave_out`, so it'd notice a mistake in that.
spec fn comes_along(db: State, tx: Tx, study_id: Str, tester_id: Str) -> Bool {
  db.seats.row((study_id, tester_id)) is not none
    and tx.members.get(tester_id) is some(member)
    and not member.disabled
    and member.role < Role.producer.rank()
}

// This is true of any new id, but a proof starts from any rows at all.
spec fn is_unused(db: State, study_id: Str) -> Bool {
  every other: Text {
    db.seats.row((study_id, other)) is none and db.placings.row((study_id, other)) is none
  }
}

export mutation with_panel(user: User, edit db: State, edit tx: Tx, id: Text) -> Copied {
  claim succeeds == (access.visit(old db, user, id, :oversee) returns _)

  // It adds no prices, picks, removals or bars to any study, and takes none away.
  claim identical(db, State {
    ..old db,
    studies: db.studies,
    segments: db.segments,
    seats: db.seats,
    placings: db.placings,
  })

  claim if succeeds { adds_own_draft(old db, db, user, result.study_id) }
  claim if succeeds { repeats_segments(old db, db, id, result.study_id) }

  // Those who should come join the copy now. Nobody else's seat or segment changes, in any study.
  claim if succeeds {
    every key: (Text, Text) {
      if key.0 == result.study_id and comes_along(old db, tx, id, key.1) {
        db.seats.row(key) == tx.now
          and db.bars.row(key) is none
          and (db.placings.row(key) == (old db).placings.row(key)
            or saved_segment(db, key.0, key.1) is not none)
      } else {
        db.seats.row(key) == (old db).seats.row(key)
          and db.placings.row(key) == (old db).placings.row(key)
      }
    }
  }

  // Everyone on its panel is on the original's, and in the same segment or in none in both.
  claim if succeeds and is_unused(old db, result.study_id) {
    every tester_id: Text {
      if db.seats.row((result.study_id, tester_id)) is not none {
        db.seats.row((id, tester_id)) is not none
          and saved_segment(db, result.study_id, tester_id) == saved_segment(db, id, tester_id)
      }
    }
  }

  // The reply names just those who were left out, and counts the rest.
  claim if succeeds {
    result.count + result.left_out.size == (old db).seats.count_under(id)
      and every tester_id: Text {
        result.left_out.any(person => person.id == tester_id)
          == ((old db).seats.row((id, tester_id)) is not none
            and not comes_along(old db, tx, id, tester_id))
      }
  }

  visit = access.visit(db, user, id, :oversee)
  new_id = start_draft(user, edit db, edit tx, id)
  var count = 0, left_out = List<LeftOut>()
  spec before = db
  seats = db.seats.all().under(id).keys()
  for done, (_, tester_id) in seats {
    invariant count + left_out.size == done
    invariant every other: Text {
      left_out.any(person => person.id == other)
        == (seats[..done].has((id, other)) and not comes_along(before, tx, id, other))
    }

    invariant every key: (Text, Text) {
      if key.0 == new_id and seats[..done].has((id, key.1)) and comes_along(before, tx, id, key.1) {
        db.seats.row(key) == tx.now
          and db.bars.row(key) is none
          and db.placings.row(key)
            == if saved_segment(before, id, key.1) is some(own) {
              some(own.id)
            } else {
              before.placings.row(key)
            }
      } else {
        db.seats.row(key) == before.seats.row(key)
          and db.placings.row(key) == before.placings.row(key)
      }
    }

    if reason_to_leave_out(tx, tester_id) is some(reason) {
      left_out.push(LeftOut { id: tester_id, name: db.names.get(tester_id), reason })
      continue
    }

    if db.bars.has((new_id, tester_id)) { panic("nobody is barred from a new study") }
    db.seats.put((new_id, tester_id), tx.now)  // They all fit, as they did on the original's.
    count += 1

    if visit.segment_of(db, tester_id) is some(segment) {
      db.placings.put((new_id, tester_id), segment.id)
    }
  }

  Copied { study_id: new_id, count, left_out }
}

// A promoted tester keeps their seat, and a closed study keeps a withdrawn invitee's. Neither may
// be given a new one.
fn reason_to_leave_out(tx: Tx, tester_id: Str) -> Reason? {
  member = tx.members.get(tester_id) else return :withdrawn
  if member.disabled { return :disabled }
  if roles.is_in_studio(member.role) { :in_studio } else { none }
}
