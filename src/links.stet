// A link that a producer shares, so that testers can put themselves on a panel.
import server/backend { Tx, User }
import ../share/study_terms { StudyDetails }
import ./access
import ./account
import ./panel
import ./state { State, Study }

// Each link is new, so one that has been turned off never works again.
export mutation switch(user: User, edit db: State, edit tx: Tx, study_id: Text, is_on: Bool) {
  claim if succeeds { (db.studies.row(study_id)?.join_code is not none) == is_on }

  study = access.visit(db, user, study_id, :manage).study
  join_code = if is_on { some(study.join_code else tx.new_id()) } else { none }
  db.studies.put(study_id, Study { ..study, join_code })
}

// What a link shows before someone chooses to take part.
pub data Preview { details: StudyDetails, producer: Text, add_on_count: Int }

export query preview(user: User, db: State, study_id: Text, code: Text) -> Preview {
  study = access.linked_study(db, user, study_id, code)
  Preview {
    details: study.details,
    producer: account.name_of(db, study.producer_id),
    add_on_count: study.add_ons.size,
  }
}

export mutation join(user: User, edit db: State, edit tx: Tx, study_id: Text, code: Text) {
  // `State.rules` can't see the code that was sent, so this is what ties joining to it.
  claim if succeeds {
    (old db).studies.row(study_id)?.join_code == code
      and db.seats.row((study_id, user.id)) is not none
  }

  _ = access.linked_study(db, user, study_id, code)
  panel.seat(edit db, study_id, user.id, tx.now)
}
