// Starting, reading and running studies.
import calls { Edit, Seen }
import server/backend { Staff, Tx, User }
import ../share/parts { Part }
import ../share/segment_terms { Segment }
import ../share/study_terms { Stage, StudyDetails, Title }
import ./access { Visit }
import ./account
import ./add_ons { AddOn }
import ./state { State, Study }

// For a tester this counts the add-ons that they've priced, and for the studio, the testers who
// have priced them all.
pub data Progress { done: Int, total: Int }

pub data StudySummary {
  key id: Text,
  details: StudyDetails,
  stage: Stage,
  producer: Text,
  part: Part,
  may_manage: Bool,
  progress: Progress,
  add_ons: List<AddOn>,
}

fn summary(db: State, user: User, visit: Visit) -> StudySummary {
  StudySummary {
    id: visit.id,
    details: visit.study.details,
    stage: visit.study.stage,
    producer: account.name_of(db, visit.study.producer_id),
    part: visit.part,
    may_manage: visit.may(:manage),
    progress: progress(db, user, visit),
    add_ons: visit.study.add_ons.map(add_ons.shown),
  }
}

fn progress(db: State, user: User, visit: Visit) -> Progress {
  total = visit.study.add_ons.size
  if visit.part == :tester {
    done = visit.study.add_ons.count(add_on => db.answers.has((visit.id, user.id, add_on.id)))
    return Progress { done, total }
  }

  seats = db.seats.all().under(visit.id).keys()
  Progress {
    done: seats.count(seat => total > 0 and db.answers.count_under(seat) == total),
    total: seats.size,
  }
}

export query list(user: User, db: State) -> List<StudySummary> {
  access.visits(db, user).map(visit => summary(db, user, visit))
}

export query get(user: User, db: State, id: Text) -> StudySummary {
  summary(db, user, access.visit(db, user, id, :read))
}

export mutation create(_: Staff, edit db: State, edit tx: Tx, details: StudyDetails) -> Text {
  id = tx.new_id()
  db.studies.insert(id, Study { producer_id: tx.user_id, details })
  id
}

export mutation update(
  user: User,
  edit db: State,
  id: Text,
  change: Edit<StudyDetails>,
) -> StudyDetails {
  study = access.visit(db, user, id, :manage).study
  details = change.over(study.details)
  if study.stage != :draft and details.currency != study.details.currency {
    fail calls.invalid("This study has been opened, so its currency can't change.")
  }

  db.studies.put(id, Study { ..study, details })
  details
}

// Starts a draft with the same add-ons and segments. It has no panel, since the old one may have
// seen the results.
export mutation duplicate(user: User, edit db: State, edit tx: Tx, id: Text) -> Text {
  claim succeeds == (access.visit(old db, user, id, :oversee) returns _)
  claim identical(db, State { ..old db, studies: db.studies, segments: db.segments })

  // The copy is a new draft, which is theirs and has its link off.
  claim if succeeds {
    (old db).studies.row(result) is none
      and db.studies.differs_only_at(old db.studies, result)
      and db.studies.row(result) is some(draft)
      and draft.stage == :draft
      and draft.producer_id == user.id
      and draft.join_code is none
  }

  // It gets each of the original's segments, and no other study's segments change.
  claim if succeeds {
    every key: (Text, Text) {
      db.segments.row(key)
        == if key.0 == result and (old db).segments.row((id, key.1)) is some(name) {
          some(name)
        } else {
          (old db).segments.row(key)
        }
    }
  }

  visit = access.visit(db, user, id, :oversee)
  original = visit.study
  title = Title.of("{original.details.title} (copy)") else original.details.title
  details = StudyDetails { ..original.details, title }
  new_id = tx.new_id()
  db.studies.insert(new_id, Study { producer_id: user.id, details, add_ons: original.add_ons })
  spec segments_before = db.segments
  segments = visit.segments(db)
  for done, segment in segments {
    invariant every key: (Text, Text) {
      is_copied = key.0 == new_id and segments[..done].any(earlier => earlier.id == key.1)
      db.segments.row(key) == segments_before.row(if is_copied { (id, key.1) } else { key })
    }

    db.segments.put((new_id, segment.id), segment.name)
  }

  prove every segment_id: Text {
    if segments_before.row((id, segment_id)) is some(name) {
      segments.has(Segment { id: segment_id, name })
    }
  }

  new_id
}

export mutation delete(user: User, edit db: State, seen: Seen<StudySummary>) {
  visit = access.visit(db, user, seen.value.id, :manage)
  if db.answers.count_under(visit.id) > 0 {
    fail calls.invalid("Testers have given prices in this study, so close it instead.")
  }

  seen.check_unchanged(summary(db, user, visit))
  db.studies.remove(visit.id)
  _ = db.seats.remove_range(:under(visit.id))
  _ = db.removals.remove_range(:under(visit.id))
  _ = db.bars.remove_range(:under(visit.id))
  _ = db.picks.remove_range(:under(visit.id))
  _ = db.segments.remove_range(:under(visit.id))
  _ = db.placings.remove_range(:under(visit.id))
}
