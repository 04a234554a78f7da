// The forms that describe an add-on.
import editing { Draft }
import ../../share/study_terms { AddOnDetails, Kind }
import ../../src/add_ons { AddOn }
import ./layout { Field, FormButtons, FormDialog }

pub view NewAddOnDialog(study_id: Text, on.close) {
  var draft = Draft<AddOnDetails>.blank()

  <FormDialog label="New add-on" on.close={on.close()}>
    <form
      edits={edit @draft}
      key={study_id}
      on.submit={
        _ = await Server.add_ons.add(study_id, form)
        on.close()
      }
    >
      <h2>"New add-on"</h2>
      <AddOnFields details={edit @draft}/>
      <FormButtons submit="Add to the study" on.cancel={on.close()}/>
    </form>
  </FormDialog>
}

pub view EditAddOnDialog(study_id: Text, add_on: AddOn, on.close) {
  var draft = Draft.of(add_on.details)

  <FormDialog label="Edit the add-on" on.close={on.close()}>
    <form
      edits={edit @draft}
      key={add_on.id}
      on.submit={
        await Server.add_ons.update(study_id, add_on.id, form)
        on.close()
      }
    >
      <h2>"Edit the add-on"</h2>
      <AddOnFields details={edit @draft}/>
      <FormButtons submit="Save" on.cancel={on.close()}/>
    </form>
  </FormDialog>
}

view AddOnFields(edit details: Draft<AddOnDetails>) {
  <Field label="Name" value={edit @details.name} required/>
  <label>
    "Kind"
    <select value={edit @details.kind}>
      for kind in Kind.all { <option value={kind.name}>{kind.label}</option> }
    </select>
  </label>
  <div>
    <label>"What players get" <textarea value={edit @details.description}></textarea></label>
    <small class="muted">
      "Leave out the price that you have in mind, or testers will lean toward it."
    </small>
  </div>
}
