// The studio's list of a study's add-ons, which its producer can change while it's a draft.
import calls
import icons { Icon }
import uploads
import extra/sortable { Sortable }
import widgets/dialog
import ../../src/add_ons { AddOn }
import ../../src/pictures
import ../../src/studies { StudySummary }
import ./add_on_forms { EditAddOnDialog, NewAddOnDialog }
import ./add_on_views { AddOnPitch }

pub view AddOnList(study: StudySummary) {
  if study.add_ons.is_empty() {
    <p class="empty">
      "No add-ons yet. Each is something for testers to price, such as a new chapter or a costume set."
    </p>
  }
  if study.stage == :draft and study.may_manage {
    <EditableList study_id={study.id} saved={study.add_ons}/>
  } else {
    <ul class="add-ons">
      for add_on in study.add_ons {
        <li class="card"><AddOnPitch study_id={study.id} add_on={add_on}/></li>
      }
    </ul>
  }
}

view EditableList(study_id: Text, saved: List<AddOn>) {
  var is_adding = false

  // A row stays where it was dropped while the server is being told.
  live ordered = {
    var rows = copy saved
    for call in Server.add_ons.move.pending {
      row = rows.remove(rows.find_where(it => it.id == call.args.id) else continue)
      rows.insert(rows.find_where(it => it.id == call.args.before) else rows.size, row)
    }

    rows
  }

  <Sortable
    class="add-ons"
    label="Add-ons"
    items={@ordered}
    id={add_on => add_on.id}
    name={add_on => add_on.details.name}
    by_handle_only={true}
    on.move={Server.add_ons.move(study_id, value.id, value.before)}
  >
    view row(add_on) { <EditableRow study_id={study_id} add_on={add_on}/> }
  </Sortable>
  <uploads.UploadList/>
  <div>
    <button on.click={@is_adding = true}><Icon name={icons.plus}/>"Describe an add-on"</button>
  </div>
  if @is_adding {
    <NewAddOnDialog study_id={study_id} on.close={@is_adding = false}/>
  }
}

view EditableRow(study_id: Text, add_on: AddOn) {
  live name = add_on.details.name
  live decision = calls.deciding_on(add_on)
  var is_editing = false

  <uploads.DropZone class="add-on-row" on.files={set_picture(value, study_id, add_on.id)}>
    <AddOnPitch study_id={study_id} add_on={add_on}/>
    <div class="row">
      <PictureButton study_id={study_id} add_on={add_on}/>
      <button
        class="ghost icon"
        aria-label="Edit {@name}"
        data-tip="Edit"
        on.click={@is_editing = true}
      >
        <Icon name={icons.pencil}/>
      </button>
      <button
        class="ghost icon"
        aria-label="Remove {@name}"
        data-tip="Remove"
        on.click={
          if await dialog.confirm("Remove {@name}?", accept: "Remove", is_destructive: true) {
            await Server.add_ons.remove(study_id, @decision.seen)
          }
        }
      >
        <Icon name={icons.trash}/>
      </button>
    </div>
  </uploads.DropZone>
  if @is_editing {
    <EditAddOnDialog study_id={study_id} add_on={add_on} on.close={@is_editing = false}/>
  }
}

action set_picture(files: List<File>, study_id: Text, add_on_id: Text) {
  overlap if running

  file = files.first() else return
  _ = await uploads.send(file, () => await Server.pictures.set(study_id, add_on_id, file))
}

view PictureButton(study_id: Text, add_on: AddOn) {
  live decision = calls.deciding_on(add_on)

  if add_on.picture_id is none {
    <uploads.FileButton
      class="ghost icon"
      accept="image/*"
      multiple={false}
      aria-label="Add a picture of {add_on.details.name}"
      data-tip="Add a picture"
      on.files={set_picture(value, study_id, add_on.id)}
    >
      <Icon name={icons.image_plus}/>
    </uploads.FileButton>
  } else {
    <button
      class="ghost icon"
      aria-label="Remove the picture of {add_on.details.name}"
      data-tip="Remove the picture"
      on.click={await Server.pictures.remove(study_id, @decision.seen)}
    >
      <Icon name={icons.image_off}/>
    </button>
  }
}
