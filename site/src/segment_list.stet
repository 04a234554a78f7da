// A study's segments, which its producer or an admin can change at any stage.
import calls
import editing { Draft }
import icons { Icon }
import widgets/dialog
import ../../share/segment_terms { Segment, SegmentName }
import ../../src/panel { Tester }
import ../../src/segments
import ../../src/studies { StudySummary }
import ./layout { Field, FormButtons, FormDialog }

pub view SegmentCard(study: StudySummary, segments: List<Segment>, testers: List<Tester>) {
  <div class="card stack">
    <hgroup>
      <h3>"Segments"</h3>
      <p>"Split the panel to compare its parts under Results. Testers never see these."</p>
    </hgroup>
    if segments.is_empty() {
      <p class="muted">"This study has no segments."</p>
    } else {
      <ul class="list segments">
        for segment in segments {
          size = testers.count(tester => tester.segment == segment.name)
          <li>
            <div><b>{segment.name}</b><small>{size.with_noun("tester", "testers")}</small></div>
            if study.part.may_change_segments() {
              <SegmentButtons study_id={study.id} segment={segment}/>
            }
          </li>
        }
      </ul>
    }
    if study.part.may_change_segments() { <NewSegmentForm study_id={study.id}/> }
  </div>
}

view NewSegmentForm(study_id: Text) {
  <form
    class="full-width"
    on.submit={
      _ = await Server.segments.add(study_id, form)
      form.reset()
    }
  >
    <div class="row field-and-button">
      <div class="stack">
        <input
          name="name"
          aria-label="New segment"
          placeholder="Name a segment"
          autocomplete="off"
        />
      </div>
      <button>"Add the segment"</button>
    </div>
  </form>
}

view SegmentButtons(study_id: Text, segment: Segment) {
  live decision = calls.deciding_on(segment)
  var is_renaming = false

  <button
    class="ghost icon small"
    aria-label="Rename {segment.name}"
    data-tip="Rename"
    on.click={@is_renaming = true}
  >
    <Icon name={icons.pencil}/>
  </button>
  <button
    class="ghost icon small"
    aria-label="Delete {segment.name}"
    data-tip="Delete"
    on.click={
      if await dialog.confirm(
        "Delete the segment {segment.name}?",
        detail: "Its testers go to \"No segment\", and keep their prices.",
        accept: "Delete it",
        is_destructive: true,
      ) {
        await Server.segments.delete(study_id, @decision.seen)
      }
    }
  >
    <Icon name={icons.trash}/>
  </button>
  if @is_renaming {
    <RenameDialog study_id={study_id} segment={segment} on.close={@is_renaming = false}/>
  }
}

view RenameDialog(study_id: Text, segment: Segment, on.close) {
  var draft = Draft<SegmentName>.of(segment.name)

  <FormDialog label="Rename the segment" on.close={on.close()}>
    <form
      edits={edit @draft}
      key={segment.id}
      on.submit={
        await Server.segments.rename(study_id, segment.id, form)
        on.close()
      }
    >
      <h2>"Rename the segment"</h2>
      <Field label="Name" value={edit @draft}/>
      <FormButtons submit="Save" on.cancel={on.close()}/>
    </form>
  </FormDialog>
}
