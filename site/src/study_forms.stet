// The forms for a study's own details.
import editing { Draft }
import router
import ../../share/study_terms { Currency, StudyDetails }
import ../../src/studies { StudySummary }
import ./layout { Field, FormButtons, FormDialog }

pub view NewStudyDialog(on.close) {
  var draft = Draft<StudyDetails>.blank()

  <FormDialog label="Start a study" on.close={on.close()}>
    <form
      edits={edit @draft}
      key={1}
      on.submit={
        id = await Server.studies.create(form)
        router.push("/studies/{id}")
      }
    >
      <h2>"Start a study"</h2>
      <StudyFields details={edit @draft}/>
      <FormButtons submit="Start the study" on.cancel={on.close()}/>
    </form>
  </FormDialog>
}

pub view EditStudyDialog(study: StudySummary, on.close) {
  var draft = Draft.of(study.details)

  // If the study opens after they've changed the currency, they have to be able to put it back.
  live is_currency_fixed =
    study.stage != :draft and @draft.currency.value() == study.details.currency

  <FormDialog label="Edit the study" on.close={on.close()}>
    <form
      edits={edit @draft}
      key={study.id}
      on.submit={
        await Server.studies.update(study.id, form)
        on.close()
      }
    >
      <h2>"Edit the study"</h2>
      <StudyFields details={edit @draft} is_currency_fixed={@is_currency_fixed}/>
      <FormButtons submit="Save" on.cancel={on.close()}/>
    </form>
  </FormDialog>
}

view StudyFields(edit details: Draft<StudyDetails>, is_currency_fixed: Bool = false) {
  <Field label="Game" value={edit @details.game} required/>
  <Field
    label="Name of the study"
    value={edit @details.title}
    placeholder="Launch add-ons"
    required
  />
  <label>"A note for your testers" <textarea value={edit @details.intro}></textarea></label>
  <label>
    "Currency"
    <select value={edit @details.currency} disabled={is_currency_fixed}>
      for currency in Currency.all { <option value={currency.name}>{currency.label}</option> }
    </select>
  </label>
}
