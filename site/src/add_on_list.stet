// The studio's list of a study's add-ons, which its producer can change while it's a draft.
import calls
import editing { Draft }
import icons { Icon }
import extra/sortable { Sortable }
import widgets/dialog { Dialog }
import ../../share/study_terms { AddOnDetails, Kind }
import ../../src/add_ons { AddOn }
import ../../src/studies { StudySummary }
import ./add_on_views { AddOnPitch }
import ./layout { Field, FormButtons }

pub view AddOnList(study: StudySummary) {
  if study.add_ons.is_empty() {
    <p class="empty">
      "No add-ons yet. Each is something for testers to price, such as a new chapter or a costume set."
    </p>
  }
  if study.stage == :draft and study.may_manage {
    <EditableList study_id={study.id} saved={study.add_ons}/>
  } else {
    <ul class="add-ons">
      for add_on in study.add_ons { <li class="card"><AddOnPitch add_on={add_on}/></li> }
    </ul>
  }
}

view EditableList(study_id: Text, saved: List<AddOn>) {
  var is_adding = false

  // A row stays where it was dropped while the server is being told.
  live ordered = {
    var rows = copy saved
    for call in Server.add_ons.move.pending {
      row = rows.remove(rows.find_where(it => it.id == call.args.id) else continue)
      rows.insert(rows.find_where(it => it.id == call.args.before) else rows.size, row)
    }

    rows
  }

  <Sortable
    class="add-ons"
    label="Add-ons"
    items={@ordered}
    id={add_on => add_on.id}
    name={add_on => add_on.details.name}
    by_handle_only={true}
    on.move={Server.add_ons.move(study_id, value.id, value.before)}
  >
    view row(add_on) { <EditableRow study_id={study_id} add_on={add_on}/> }
  </Sortable>
  <div>
    <button on.click={@is_adding = true}><Icon name={icons.plus}/>"Describe an add-on"</button>
  </div>
  if @is_adding {
    <NewAddOnDialog study_id={study_id} on.close={@is_adding = false}/>
  }
}

view EditableRow(study_id: Text, add_on: AddOn) {
  live name = add_on.details.name
  live decision = calls.deciding_on(add_on)
  var is_editing = false

  <div class="add-on-row">
    <AddOnPitch add_on={add_on}/>
    <div class="row">
      <button
        class="ghost icon"
        aria-label="Edit {@name}"
        data-tip="Edit"
        on.click={@is_editing = true}
      >
        <Icon name={icons.pencil}/>
      </button>
      <button
        class="ghost icon"
        aria-label="Remove {@name}"
        data-tip="Remove"
        on.click={
          if await dialog.confirm("Remove {@name}?", accept: "Remove", is_destructive: true) {
            await Server.add_ons.remove(study_id, @decision.seen)
          }
        }
      >
        <Icon name={icons.trash}/>
      </button>
    </div>
  </div>
  if @is_editing {
    <EditAddOnDialog study_id={study_id} add_on={add_on} on.close={@is_editing = false}/>
  }
}

view NewAddOnDialog(study_id: Text, on.close) {
  var draft = Draft<AddOnDetails>.blank()

  <Dialog aria-label="New add-on" on.close={on.close()}>
    <form
      edits={edit @draft}
      key={study_id}
      on.submit={
        _ = await Server.add_ons.add(study_id, form)
        on.close()
      }
    >
      <h2>"New add-on"</h2>
      <AddOnFields details={edit @draft}/>
      <FormButtons submit="Add to the study" on.cancel={on.close()}/>
    </form>
  </Dialog>
}

view EditAddOnDialog(study_id: Text, add_on: AddOn, on.close) {
  var draft = Draft.of(add_on.details)

  <Dialog aria-label="Edit the add-on" on.close={on.close()}>
    <form
      edits={edit @draft}
      key={add_on.id}
      on.submit={
        await Server.add_ons.update(study_id, add_on.id, form)
        on.close()
      }
    >
      <h2>"Edit the add-on"</h2>
      <AddOnFields details={edit @draft}/>
      <FormButtons submit="Save" on.cancel={on.close()}/>
    </form>
  </Dialog>
}

view AddOnFields(edit details: Draft<AddOnDetails>) {
  <Field label="Name" value={edit @details.name} required/>
  <label>
    "Kind"
    <select value={edit @details.kind}>
      for kind in Kind.all { <option value={kind.name}>{kind.label}</option> }
    </select>
  </label>
  <div>
    <label>"What players get" <textarea value={edit @details.description}></textarea></label>
    <small class="muted">
      "Leave out the price that you have in mind, or testers will lean toward it."
    </small>
  </div>
}
