// Starting, reading and running studies.
import calls { Edit, Seen }
import server/backend { Staff, Tx, User }
import ../share/parts { Part }
import ../share/study_terms { Stage, StudyDetails }
import ./access { Visit }
import ./account
import ./add_ons { AddOn }
import ./copies
import ./state { State, Study }

// For a tester this counts the add-ons that they've priced, and for the studio, the testers who
// have priced them all.
pub data Progress { done: Int, total: Int }

pub data StudySummary {
  key id: Text,
  details: StudyDetails,
  stage: Stage,
  producer: Text,
  part: Part,
  may_manage: Bool,
  progress: Progress,
  add_ons: List<AddOn>,
}

fn summary(db: State, user: User, visit: Visit) -> StudySummary {
  StudySummary {
    id: visit.id,
    details: visit.study.details,
    stage: visit.study.stage,
    producer: account.name_of(db, visit.study.producer_id),
    part: visit.part,
    may_manage: visit.may(:manage),
    progress: progress(db, user, visit),
    add_ons: visit.study.add_ons.map(add_ons.shown),
  }
}

fn progress(db: State, user: User, visit: Visit) -> Progress {
  total = visit.study.add_ons.size
  if visit.part == :tester {
    done = visit.study.add_ons.count(add_on => db.answers.has((visit.id, user.id, add_on.id)))
    return Progress { done, total }
  }

  seats = db.seats.all().under(visit.id).keys()
  Progress {
    done: seats.count(seat => total > 0 and db.answers.count_under(seat) == total),
    total: seats.size,
  }
}

export query list(user: User, db: State) -> List<StudySummary> {
  access.visits(db, user).map(visit => summary(db, user, visit))
}

export query get(user: User, db: State, id: Text) -> StudySummary {
  summary(db, user, access.visit(db, user, id, :read))
}

export mutation create(_: Staff, edit db: State, edit tx: Tx, details: StudyDetails) -> Text {
  id = tx.new_id()
  db.studies.insert(id, Study { producer_id: tx.user_id, details })
  id
}

export mutation update(
  user: User,
  edit db: State,
  id: Text,
  change: Edit<StudyDetails>,
) -> StudyDetails {
  study = access.visit(db, user, id, :manage).study
  details = change.over(study.details)
  if study.stage != :draft and details.currency != study.details.currency {
    fail calls.invalid("This study has been opened, so its currency can't change.")
  }

  db.studies.put(id, Study { ..study, details })
  details
}

// "Copy to a new draft". It's exported from here, since a call's address is made from its file.
export mutation duplicate(user: User, edit db: State, edit tx: Tx, id: Text) -> Text {
  claim succeeds == (access.visit(old db, user, id, :oversee) returns _)
  claim identical(db, State { ..old db, studies: db.studies, segments: db.segments })
  claim if succeeds { copies.adds_own_draft(old db, db, user, result) }
  claim if succeeds { copies.repeats_segments(old db, db, id, result) }

  copies.start_draft(user, edit db, edit tx, id)
}

export mutation delete(user: User, edit db: State, seen: Seen<StudySummary>) {
  visit = access.visit(db, user, seen.value.id, :manage)
  if db.answers.count_under(visit.id) > 0 {
    fail calls.invalid("Testers have given prices in this study, so close it instead.")
  }

  seen.check_unchanged(summary(db, user, visit))
  db.studies.remove(visit.id)
  _ = db.seats.remove_range(:under(visit.id))
  _ = db.removals.remove_range(:under(visit.id))
  _ = db.bars.remove_range(:under(visit.id))
  _ = db.picks.remove_range(:under(visit.id))
  _ = db.segments.remove_range(:under(visit.id))
  _ = db.placings.remove_range(:under(visit.id))
}
