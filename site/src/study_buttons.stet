// What a producer can do to a study as a whole.
import calls
import icons { Icon }
import router
import widgets/dialog
import widgets/menus
import ../../src/copies
import ../../src/stages { Questions }
import ../../src/studies { StudySummary }
import ./copy_report { go_to_copy }
import ./figures { finished }
import ./study_forms { EditStudyDialog }

pub view StudyButtons(study: StudySummary) {
  <div class="row">
    if study.may_manage {
      if study.stage == :draft { <OpenButton study={study}/> } else { <CloseButton study={study}/> }
    }
    <MoreMenu study={study}/>
  </div>
}

view MoreMenu(study: StudySummary) {
  live decision = calls.deciding_on(study)
  var is_editing = false

  action duplicate() {
    skip if running

    id = await Server.studies.duplicate(study.id)
    router.push("/studies/{id}")
  }

  action copy_with_panel() {
    skip if running

    go_to_copy(await Server.copies.with_panel(study.id))
  }

  action delete() {
    skip if running

    if await dialog.confirm("Delete this study?", accept: "Delete it", is_destructive: true) {
      await Server.studies.delete(@decision.seen)
      router.replace("/")
    }
  }

  <menus.Menu class="icon" aria-label="More">
    view label() { <Icon name={icons.ellipsis}/> }
    if study.may_manage {
      <menus.MenuItem on.click={@is_editing = true}>"Edit details"</menus.MenuItem>
    }
    <menus.MenuItem on.click={duplicate()}>"Copy to a new draft"</menus.MenuItem>
    <menus.MenuItem on.click={copy_with_panel()}>"Copy with its panel"</menus.MenuItem>
    if study.may_manage {
      <menus.MenuItem class="danger" on.click={delete()}>"Delete"</menus.MenuItem>
    }
  </menus.Menu>
  if @is_editing {
    <EditStudyDialog study={study} on.close={@is_editing = false}/>
  }
}

view OpenButton(study: StudySummary) {
  live decision =
    calls.deciding_on(Questions { add_ons: study.add_ons, currency: study.details.currency })

  <button
    class="primary"
    on.click={
      detail = "The panel can then give their prices. You can still add testers, but the add-ons and the currency can't change."
      if await dialog.confirm("Open this study?", detail: detail, accept: "Open it") {
        await Server.stages.open(study.id, @decision.seen)
      }
    }
    disabled={study.add_ons.is_empty()}
  >
    <Icon name={icons.send}/>"Open to the panel"
  </button>
}

view CloseButton(study: StudySummary) {
  <button
    class="primary"
    on.click={
      detail = "{finished(study.progress)}. Nobody can give or change a price after this, and the panel will see the results. It can't be reopened."
      if await dialog.confirm("Close this study?", detail: detail, accept: "Close it") {
        await Server.stages.close(study.id)
      }
    }
  >
    <Icon name={icons.flag}/>"Close the study"
  </button>
}
