// The studio's view of who is on a study's panel.
import text_search
import widgets/combobox { MultiSelect, Option }
import ../../src/panel { Tester }
import ../../src/studies
import ./copy_report { CopyReport }
import ./join_link { LinkCard }
import ./paste_form { PasteForm }
import ./segment_list { SegmentCard }
import ./study_layout { StudyLayout }
import ./tester_table { TesterTable }

view PanelScreen(id: Text) at "/studies/{id}/panel" in StudyLayout {
  live study = await Server.studies.get(id)
  live roster = await Server.panel.get(id)

  <CopyReport study_id={id}/>
  if @study.may_manage {
    <div class="columns">
      <TesterPicker study_id={id} seated={@roster.testers}/>
      <LinkCard study_id={id} code={@roster.join_code}/>
    </div>
  }
  <div class="columns">
    <SegmentCard study={@study} segments={@roster.segments} testers={@roster.testers}/>
    if @study.part.may_change_segments() and not @roster.segments.is_empty() {
      <PasteForm study_id={id} segments={@roster.segments}/>
    }
  </div>
  if @roster.testers.is_empty() {
    <p class="empty">"Nobody is on the panel yet."</p>
  } else {
    <TesterTable study={@study} testers={@roster.testers} segments={@roster.segments}/>
  }
}

view TesterPicker(study_id: Text, seated: List<Tester>) {
  var chosen: List<Option> = []
  var search = ""
  live candidates = Server.panel.candidates(study_id)
  live options = @candidates.map(
    everyone => everyone
      .filter(person => not seated.any(tester => tester.id == person.id))
      .map(person => Option { value: person.id, label: "{person.name} ({person.email})" })
      .filter(option => text_search.contains(option.label, @search))
  )

  <form
    class="card stack"
    on.submit={
      await Server.panel.add(study_id, @chosen.map(option => option.value))
      @chosen = []
    }
  >
    <hgroup>
      <h3>"Choose testers"</h3>
      <p>
        "Pick anyone who has an account, or "
        <a href="/people">"invite someone by email"</a>
        " first."
      </p>
    </hgroup>
    <div class="row field-and-button">
      <MultiSelect
        aria-label="Testers to add"
        placeholder="Search by name or email"
        chosen={@chosen}
        options={@options}
        on.search={@search = value}
        on.change={@chosen = value}
      />
      <button disabled={@chosen.is_empty()}>"Add to the panel"</button>
    </div>
  </form>
}
