// Starting, reading and running studies.
import calls { Edit }
import server/backend { Staff, Tx, User }
import ../share/study_terms { Stage, StudyDetails }
import ./access { Part, Visit }
import ./account
import ./add_ons { AddOn }
import ./state { State, Study }

pub data StudySummary {
  key id: Text,
  details: StudyDetails,
  stage: Stage,
  producer: Text,
  part: Part,
  may_manage: Bool,
  add_ons: List<AddOn>,
}

fn summary(db: State, visit: Visit) -> StudySummary {
  StudySummary {
    id: visit.id,
    details: visit.study.details,
    stage: visit.study.stage,
    producer: account.name_of(db, visit.study.producer_id),
    part: visit.part,
    may_manage: visit.may_manage(),
    add_ons: visit.study.add_ons.map(add_ons.shown),
  }
}

export query list(user: User, db: State) -> List<StudySummary> {
  access.visits(db, user).map(visit => summary(db, visit))
}

export query get(user: User, db: State, id: Text) -> StudySummary {
  summary(db, access.visit(db, user, id, :read))
}

export mutation create(_: Staff, edit db: State, edit tx: Tx, details: StudyDetails) -> Text {
  id = tx.new_id()
  db.studies.insert(id, Study { producer_id: tx.user_id, details })
  id
}

export mutation update(
  user: User,
  edit db: State,
  id: Text,
  change: Edit<StudyDetails>,
) -> StudyDetails {
  study = access.visit(db, user, id, :manage).study
  details = change.over(study.details)
  if study.stage != :draft and details.currency != study.details.currency {
    fail calls.invalid("This study has been opened, so its currency can't change.")
  }

  db.studies.put(id, Study { ..study, details })
  details
}
