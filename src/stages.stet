// Opening a study to its panel, and closing it. Neither can be undone.
import calls { Seen }
import server/backend { User }
import ../share/study_terms { Currency }
import ./access
import ./add_ons { AddOn }
import ./state { State, Study }

// What opening a study fixes for good.
pub data Questions { add_ons: List<AddOn>, currency: Currency }

export mutation open(user: User, edit db: State, id: Text, seen: Seen<Questions>) {
  study = access.visit(db, user, id, :manage).study
  if study.stage != :draft { fail calls.invalid("This study is already open.") }
  if study.add_ons.is_empty() {
    fail calls.invalid("Describe an add-on first, so that there's something to price.")
  }

  seen.check_unchanged(Questions {
    add_ons: study.add_ons.map(add_ons.shown),
    currency: study.details.currency,
  })

  db.studies.put(id, Study { ..study, stage: :open })
}

export mutation close(user: User, edit db: State, id: Text) {
  study = access.visit(db, user, id, :manage).study
  if study.stage != :open { fail calls.invalid("This study hasn't been opened yet.") }
  db.studies.put(id, Study { ..study, stage: :closed })
}
