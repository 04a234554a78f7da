// The studio's view of who is on a study's panel.
import avatar { Avatar }
import icons { Icon }
import text_search
import extra/data_table { DataTable }
import widgets/combobox { MultiSelect, Option }
import widgets/dialog
import widgets/relative_time { RelativeTime }
import ../../src/panel { Tester }
import ../../src/studies { StudySummary }
import ./join_link { LinkCard }
import ./segment_list { SegmentCard }
import ./study_layout { StudyLayout }

view PanelScreen(id: Text) at "/studies/{id}/panel" in StudyLayout {
  live study = await Server.studies.get(id)
  live roster = await Server.panel.get(id)

  if @study.may_manage {
    <div class="columns">
      <TesterPicker study_id={id} seated={@roster.testers}/>
      <LinkCard study_id={id} code={@roster.join_code}/>
    </div>
  }
  <SegmentCard study={@study} segments={@roster.segments}/>
  if @roster.testers.is_empty() {
    <p class="empty">"Nobody is on the panel yet."</p>
  } else {
    <TesterTable study={@study} testers={@roster.testers}/>
  }
}

view TesterPicker(study_id: Text, seated: List<Tester>) {
  var chosen: List<Option> = []
  var search = ""
  live candidates = Server.panel.candidates(study_id)
  live options = @candidates.map(
    everyone => everyone
      .filter(person => not seated.any(tester => tester.id == person.id))
      .map(person => Option { value: person.id, label: "{person.name} ({person.email})" })
      .filter(option => text_search.contains(option.label, @search))
  )

  <form
    class="card stack"
    on.submit={
      await Server.panel.add(study_id, @chosen.map(option => option.value))
      @chosen = []
    }
  >
    <hgroup>
      <h3>"Choose testers"</h3>
      <p>
        "Pick anyone who has an account, or "
        <a href="/people">"invite someone by email"</a>
        " first."
      </p>
    </hgroup>
    <div class="row field-and-button">
      <MultiSelect
        aria-label="Testers to add"
        placeholder="Search by name or email"
        chosen={@chosen}
        options={@options}
        on.search={@search = value}
        on.change={@chosen = value}
      />
      <button disabled={@chosen.is_empty()}>"Add to the panel"</button>
    </div>
  </form>
}

view TesterTable(study: StudySummary, testers: List<Tester>) {
  live columns = [
    data_table.column("name", "Tester"),
    data_table.column("answered", "Add-ons priced", searchable: false),
    data_table.column("joined", "Joined", searchable: false),
    data_table.actions_column("Remove"),
  ]
  live table = data_table.table(testers, tester => tester.id, @columns, default_sort: "name")

  <DataTable table={@table} label="The panel">
    view cell(tester, field) {
      match field {
        "name" => <span class="person"><Avatar name={tester.name}/><b>{tester.name}</b></span>
        "answered" => <span
          class="status"
          class.success={tester.answered > 0 and tester.answered == study.add_ons.size}
        >
          "{tester.answered} of {study.add_ons.size}"
        </span>
        "joined" => <RelativeTime at={tester.joined} is_past={true}/>
        else => if study.may_manage { <RemoveButton study_id={study.id} tester={tester}/> }
      }
    }
  </DataTable>
}

view RemoveButton(study_id: Text, tester: Tester) {
  <button
    class="ghost icon small"
    aria-label="Remove {tester.name}"
    data-tip="Remove from the panel"
    on.click={
      if await dialog.confirm(
        "Remove {tester.name} from the panel?",
        detail: "Any prices that they've given in this study are deleted.",
        accept: "Remove",
        is_destructive: true,
      ) {
        await Server.panel.remove(study_id, tester.id)
      }
    }
  >
    <Icon name={icons.user_minus}/>
  </button>
}
