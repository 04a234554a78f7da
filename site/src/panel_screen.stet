// The studio's view of who is on a study's panel.
import avatar { Avatar }
import icons { Icon }
import text_search
import extra/data_table { DataTable, FilterOption }
import widgets/combobox { MultiSelect, Option }
import widgets/dialog
import widgets/menus
import widgets/relative_time { RelativeTime }
import widgets/toasts
import ../../share/segment_terms { Segment, label_of, places_among }
import ../../src/panel { Tester }
import ../../src/segments
import ../../src/studies { StudySummary }
import ./copy_report { CopyReport }
import ./join_link { LinkCard }
import ./paste_form { PasteForm }
import ./segment_list { SegmentCard }
import ./study_layout { StudyLayout }

view PanelScreen(id: Text) at "/studies/{id}/panel" in StudyLayout {
  live study = await Server.studies.get(id)
  live roster = await Server.panel.get(id)

  <CopyReport study_id={id}/>
  if @study.may_manage {
    <div class="columns">
      <TesterPicker study_id={id} seated={@roster.testers}/>
      <LinkCard study_id={id} code={@roster.join_code}/>
    </div>
  }
  <div class="columns">
    <SegmentCard study={@study} segments={@roster.segments} testers={@roster.testers}/>
    if @study.part.may_change_segments() and not @roster.segments.is_empty() {
      <PasteForm study_id={id} segments={@roster.segments}/>
    }
  </div>
  if @roster.testers.is_empty() {
    <p class="empty">"Nobody is on the panel yet."</p>
  } else {
    <TesterTable study={@study} testers={@roster.testers} segments={@roster.segments}/>
  }
}

view TesterPicker(study_id: Text, seated: List<Tester>) {
  var chosen: List<Option> = []
  var search = ""
  live candidates = Server.panel.candidates(study_id)
  live options = @candidates.map(
    everyone => everyone
      .filter(person => not seated.any(tester => tester.id == person.id))
      .map(person => Option { value: person.id, label: "{person.name} ({person.email})" })
      .filter(option => text_search.contains(option.label, @search))
  )

  <form
    class="card stack"
    on.submit={
      await Server.panel.add(study_id, @chosen.map(option => option.value))
      @chosen = []
    }
  >
    <hgroup>
      <h3>"Choose testers"</h3>
      <p>
        "Pick anyone who has an account, or "
        <a href="/people">"invite someone by email"</a>
        " first."
      </p>
    </hgroup>
    <div class="row field-and-button">
      <MultiSelect
        aria-label="Testers to add"
        placeholder="Search by name or email"
        chosen={@chosen}
        options={@options}
        on.search={@search = value}
        on.change={@chosen = value}
      />
      <button disabled={@chosen.is_empty()}>"Add to the panel"</button>
    </div>
  </form>
}

view TesterTable(study: StudySummary, testers: List<Tester>, segments: List<Segment>) {
  live may_move = study.part.may_change_segments() and not segments.is_empty()
  live places = places_among(segments)
  live columns = [
    data_table.column("name", "Tester", cell_class: "wrap", also_shows: ["email"]),
    data_table.column("segment", "Segment", options: @places.map(place => FilterOption {
      value: label_of(place),
      label: label_of(place),
    })),
    data_table.column("answered", "Add-ons priced", searchable: false),
    data_table.column("joined", "Joined", searchable: false),
    data_table.actions_column("Remove"),
  ]
  live table = data_table.table(
    testers,
    tester => tester.id,
    @columns,
    default_sort: "name",
    selectable: @may_move,
  )

  // The table unticks anyone who leaves the panel, without a word. They stay in `ticked` until the
  // server has refused a move and said why.
  var ticked: List<Text> = []

  task remember_ticks {
    restart on @table.selected, testers

    selected = @table.selected_rows().map(tester => tester.id)
    departed = @ticked.filter(id => not testers.any(tester => tester.id == id))
    @ticked = if selected.is_empty() { [] } else { selected + departed }
  }

  action move_ticked(to: Segment?) {
    skip if running

    ids = copy @ticked
    await Server.segments.move(study.id, to?.id, ids) catch refusal {
      if refusal.kind is :not_found {
        // The table may not have heard yet who has left.
        staying = (await Server.panel.get(study.id)).testers
        @ticked.retain(id => staying.any(tester => tester.id == id))
      }

      fail refusal
    }

    @table.clear_selection()
    toasts.show("Moved {ids.size.with_noun("tester", "testers")} to {label_of(to)}.")
  }

  <DataTable table={@table} label="The panel">
    view cell(tester, field) {
      match field {
        "name" => <TesterName tester={tester}/>
        "answered" => <span
          class="status"
          class.success={tester.answered > 0 and tester.answered == study.add_ons.size}
        >
          "{tester.answered} of {study.add_ons.size}"
        </span>
        "segment" => "{tester.segment}"
        "joined" => <RelativeTime at={tester.joined} is_past={true}/>
        else => if study.may_manage { <RemoveButton study_id={study.id} tester={tester}/> }
      }
    }
    view buttons() {
      if @may_move {
        <menus.Menu disabled={@table.selected.is_empty()}>
          view label() { "Move to…" }
          for place in @places key place?.id else "" {
            <menus.MenuItem on.click={move_ticked(place)}>{label_of(place)}</menus.MenuItem>
          }
        </menus.Menu>
      }
    }
  </DataTable>
}

view TesterName(tester: Tester) {
  <span class="person">
    <Avatar name={tester.name}/>
    <span class="identity">
      <b>{tester.name}</b>
      if tester.email is some(email) { <small class="muted">{email}</small> }
    </span>
  </span>
}

view RemoveButton(study_id: Text, tester: Tester) {
  live who = if tester.email is some(email) { "{tester.name} ({email})" } else { tester.name }

  <button
    class="ghost icon small"
    aria-label="Remove {tester.name}"
    data-tip="Remove from the panel"
    on.click={
      if await dialog.confirm(
        "Remove {@who} from the panel?",
        detail: "Any prices that they've given in this study are deleted.",
        accept: "Remove",
        is_destructive: true,
      ) {
        await Server.panel.remove(study_id, tester.id)
      }
    }
  >
    <Icon name={icons.user_minus}/>
  </button>
}
