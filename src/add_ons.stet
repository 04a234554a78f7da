// The add-ons that a study asks about. They can be changed only while it's a draft.
import calls { Edit, Seen }
import server/backend { Tx, User }
import ../share/study_terms { AddOnDetails, max_add_ons }
import ./access
import ./state { State, Study }

pub data AddOn { key id: Text, details: AddOnDetails, picture_id: Text? }

pub fn shown(saved: state.AddOn) -> AddOn {
  AddOn { id: saved.id, details: saved.details, picture_id: saved.picture?.id }
}

pub fn position(study: Study, id: Str) -> Size {
  study.add_ons.find_where(add_on => add_on.id == id)
    else fail calls.not_found("That add-on isn't in this study.")
}

pub fn draft(db: State, user: User, study_id: Str) -> Study {
  study = access.visit(db, user, study_id, :manage).study
  if study.stage != :draft {
    fail calls.invalid("This study has been opened, so its add-ons can't change.")
  }

  study
}

export mutation add(
  user: User,
  edit db: State,
  edit tx: Tx,
  study_id: Text,
  details: AddOnDetails,
) -> Text {
  var study = draft(db, user, study_id)
  if study.add_ons.size >= max_add_ons {
    fail calls.invalid("A study can have up to {max_add_ons} add-ons. Start another for the rest.")
  }

  id = tx.new_id()
  study.add_ons.push(state.AddOn { id, details })
  db.studies.put(study_id, study)
  id
}

export mutation update(
  user: User,
  edit db: State,
  study_id: Text,
  id: Text,
  change: Edit<AddOnDetails>,
) -> AddOnDetails {
  var study = draft(db, user, study_id)
  at = position(study, id)
  details = change.over(study.add_ons[at].details)
  study.add_ons[at].details = details
  db.studies.put(study_id, study)
  details
}

export mutation remove(user: User, edit db: State, study_id: Text, seen: Seen<AddOn>) {
  var study = draft(db, user, study_id)
  removed = study.add_ons.remove(position(study, seen.value.id))
  seen.check_unchanged(shown(removed))
  db.studies.put(study_id, study)
}

// Puts an add-on just before another, or else last.
export mutation move(user: User, edit db: State, study_id: Text, id: Text, before: Text?) {
  var study = draft(db, user, study_id)
  moved = study.add_ons.remove(position(study, id))
  to = if before is some(next_id) { position(study, next_id) } else { study.add_ons.size }
  study.add_ons.insert(to, moved)
  db.studies.put(study_id, study)
}
