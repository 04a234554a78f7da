// The table of a panel's testers, where they're moved between segments and removed.
import avatar { Avatar }
import icons { Icon }
import extra/data_table { DataTable, FilterOption }
import widgets/dialog
import widgets/menus
import widgets/relative_time { RelativeTime }
import widgets/toasts
import ../../share/segment_terms { Segment, label_of, places_among, scope_of }
import ../../src/panel { Tester }
import ../../src/segments
import ../../src/studies { StudySummary }

pub view TesterTable(study: StudySummary, testers: List<Tester>, segments: List<Segment>) {
  live may_move = study.part.may_change_segments() and not segments.is_empty()
  live places = places_among(segments)
  live columns = columns_for(@places)
  live table = data_table.table(
    testers,
    tester => tester.id,
    @columns,
    default_sort: "name",
    selectable: @may_move,
  )

  // This isn't in the menu, which goes with the last segment, so a late refusal is still shown.
  live mover = ticked_mover(study.id, testers, @table)

  <DataTable table={@table} label="The panel">
    view cell(tester, field) { <Cell study={study} tester={tester} field={field}/> }
    view buttons() {
      if @may_move {
        <menus.Menu disabled={@table.selected.is_empty()}>
          view label() { "Move to…" }
          for place in @places key scope_of(place).id() {
            <menus.MenuItem on.click={@mover.move_to(place)}>{label_of(place)}</menus.MenuItem>
          }
        </menus.Menu>
      }
    }
  </DataTable>
}

fn columns_for(places: [Segment?]) -> List<data_table.Column> {
  labels = places.map(place => FilterOption { value: label_of(place), label: label_of(place) })
  [
    data_table.column("name", "Tester", cell_class: "wrap", also_shows: ["email"]),
    data_table.column("segment", "Segment", options: labels),
    data_table.column("answered", "Add-ons priced", searchable: false),
    data_table.column("joined", "Joined", searchable: false),
    data_table.actions_column("Remove"),
  ]
}

// ## Moving those who are ticked

// The table unticks anyone who leaves the panel, without a word. They stay in `ticked` until the
// server has refused a move and said why.
helper ticked_mover(study_id: Text, testers: List<Tester>, table: data_table.table<Tester>) {
  var ticked: List<Text> = []

  task remember_ticks {
    restart on table.selected, testers

    selected = table.selected_rows().map(tester => tester.id)
    departed = @ticked.filter(id => not testers.any(tester => tester.id == id))
    @ticked = if selected.is_empty() { [] } else { selected + departed }
  }

  // This asks the server, since the table may not have heard yet who has left.
  fn forget_departed() {
    staying = (await Server.panel.get(study_id)).testers
    @ticked.retain(id => staying.any(tester => tester.id == id))
  }

  pub action move_to(place: Segment?) {
    skip if running

    ids = copy @ticked
    await Server.segments.move(study_id, place?.id, ids) catch refusal {
      if refusal.kind is :not_found { await forget_departed() }
      fail refusal
    }

    table.clear_selection()
    toasts.show("Moved {ids.size.with_noun("tester", "testers")} to {label_of(place)}.")
  }
}

// ## The cells

view Cell(study: StudySummary, tester: Tester, field: Text) {
  match field {
    "name" => <TesterName tester={tester}/>
    "segment" => "{tester.segment}"
    "answered" => <span
      class="status"
      class.success={tester.answered > 0 and tester.answered == study.add_ons.size}
    >
      "{tester.answered} of {study.add_ons.size}"
    </span>
    "joined" => <RelativeTime at={tester.joined} is_past={true}/>
    else => if study.may_manage { <RemoveButton study_id={study.id} tester={tester}/> }
  }
}

view TesterName(tester: Tester) {
  <span class="person">
    <Avatar name={tester.name}/>
    <span class="identity">
      <b>{tester.name}</b>
      if tester.email is some(email) { <small class="muted">{email}</small> }
    </span>
  </span>
}

view RemoveButton(study_id: Text, tester: Tester) {
  live who = if tester.email is some(email) { "{tester.name} ({email})" } else { tester.name }

  <button
    class="ghost icon small"
    aria-label="Remove {tester.name}"
    data-tip="Remove from the panel"
    on.click={
      if await dialog.confirm(
        "Remove {@who} from the panel?",
        detail: "Any prices that they've given in this study are deleted.",
        accept: "Remove",
        is_destructive: true,
      ) {
        await Server.panel.remove(study_id, tester.id)
      }
    }
  >
    <Icon name={icons.user_minus}/>
  </button>
}
