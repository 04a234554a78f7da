// The forms for a study's own details.
import editing { Draft }
import widgets/dialog { Dialog }
import ../../share/study_terms { Currency, StudyDetails }
import ../../src/studies
import ./layout { Field }

pub view NewStudyDialog(on.close) {
  var draft = Draft<StudyDetails>.blank()

  <Dialog aria-label="Start a study" on.close={on.close()}>
    <form
      edits={edit @draft}
      key={1}
      on.submit={
        _ = await Server.studies.create(form)
        on.close()
      }
    >
      <h2>"Start a study"</h2>
      <StudyFields details={edit @draft}/>
      <footer>
        <button class="primary">"Start the study"</button>
        <button type="button" on.click={on.close()}>"Cancel"</button>
      </footer>
    </form>
  </Dialog>
}

view StudyFields(edit details: Draft<StudyDetails>) {
  <Field label="Game" value={edit @details.game} required/>
  <Field
    label="Name of the study"
    value={edit @details.title}
    placeholder="Launch add-ons"
    required
  />
  <label>"A note for your testers" <textarea value={edit @details.intro}></textarea></label>
  <label>
    "Currency"
    <select value={edit @details.currency}>
      for currency in Currency.all { <option value={currency.name}>{currency.label}</option> }
    </select>
  </label>
}
