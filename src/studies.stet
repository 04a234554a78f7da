// Starting studies and listing them.
import server/backend { Staff, Tx, User }
import ../share/study_terms { Stage, StudyDetails }
import ./access { Visit }
import ./account
import ./state { State, Study }

pub data StudySummary { key id: Text, details: StudyDetails, stage: Stage, producer: Text }

fn summary(db: State, visit: Visit) -> StudySummary {
  StudySummary {
    id: visit.id,
    details: visit.study.details,
    stage: visit.study.stage,
    producer: account.name_of(db, visit.study.producer_id),
  }
}

export query list(user: User, db: State) -> List<StudySummary> {
  access.visits(db, user).map(visit => summary(db, visit))
}

export mutation create(_: Staff, edit db: State, edit tx: Tx, details: StudyDetails) -> Text {
  id = tx.new_id()
  db.studies.insert(id, Study { producer_id: tx.user_id, details })
  id
}
