// An add-on's artwork, which is as private as its study.
import calls { Seen, Upload }
import server/backend { After, Request, Tx, User }
import server/backend_uploads { SavedFile }
import server/http
import ../share/study_terms { max_picture_bytes }
import ./access
import ./add_ons { AddOn }
import ./state { database, Picture, State }

data NewPicture { study_id: Text, add_on_id: Text, picture: Upload<max_picture_bytes> }

NewPicture is backend_uploads.Change {
  fn save(self, user: User, edit db: State, edit tx: Tx, file: SavedFile) {
    var study = add_ons.draft(db, user, @study_id)
    at = add_ons.position(study, @add_on_id)
    if not file.is_picture() {
      fail calls.invalid("Choose a picture, such as a PNG or a JPEG.")
    }

    study.add_ons[at].picture = Picture { id: tx.new_id(), file }
    db.studies.put(@study_id, study)
  }
}

export mutation set(
  _: User,
  study_id: Text,
  add_on_id: Text,
  picture: Upload<max_picture_bytes>,
) -> After<NewPicture, ()> {
  run in background

  After(NewPicture { study_id, add_on_id, picture })
}

export mutation remove(user: User, edit db: State, study_id: Text, seen: Seen<AddOn>) {
  var study = add_ons.draft(db, user, study_id)
  at = add_ons.position(study, seen.value.id)
  seen.check_unchanged(add_ons.shown(study.add_ons[at]))
  study.add_ons[at].picture = none
  db.studies.put(study_id, study)
}

pub fn send(
  caller: http.SignedIn<Text>,
  edit out: http.Stream,
  request: Request,
  study_id: Str,
  id: Str,
) {
  backend_uploads.send(
    request,
    caller,
    database.state(),
    database.upload_folder(),
    edit out,
    (db, user) => {
      study = access.visit(db, user, study_id, :read).study
      study.add_ons.first_where(add_on => add_on.picture?.id == id)?.picture?.file
        else fail calls.not_found()
    },
  )
}
