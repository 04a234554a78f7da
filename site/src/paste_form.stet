// Moving testers to a segment by pasting their email addresses.
import ../../share/segment_terms { Scope, Segment, label_of, max_pasted }
import ../../src/segments { Matches }

const no_segment = Scope.no_segment.id()

pub view PasteForm(study_id: Text, segments: List<Segment>) {
  var choice = ""
  var addresses = ""
  var outcome: Matches? = none

  <form
    class="card stack"
    on.submit={
      @outcome = none
      segment_id = if @choice == no_segment { none } else { some(copy @choice) }
      @outcome = await Server.segments.paste(study_id, segment_id, @addresses)
      @addresses = ""
    }
  >
    <hgroup>
      <h3>"Sort by email address"</h3>
      <p>
        "Paste up to {max_pasted.with_commas()}. Everyone on the panel whose address is there is moved, and nobody is added."
      </p>
    </hgroup>
    <textarea class="addresses" aria-label="Email addresses" value={edit @addresses}></textarea>
    <div class="row field-and-button">
      <select aria-label="Segment to move them to" value={edit @choice}>
        <option value="">"Choose a segment"</option>
        for segment in segments { <option value={segment.id}>{segment.name}</option> }
        <option value={no_segment}>{label_of(none)}</option>

        // If this went, the browser would show another choice in its place.
        if @choice != "" and @choice != no_segment and not segments.any(it => it.id == @choice) {
          <option value={@choice}>"A deleted segment"</option>
        }
      </select>
      <button disabled={@choice == "" or @addresses.is_blank()}>"Move them"</button>
    </div>
    <div role="status">
      if @outcome is some(matches) { <Outcome matches={matches}/> }
    </div>
  </form>
}

view Outcome(matches: Matches) {
  <p class="matched">
    "{matches.count.with_commas()} matched."
    if not matches.unmatched.is_empty() {
      " {matches.unmatched.size.with_commas()} didn't match anyone on the panel:"
    }
  </p>
  if not matches.unmatched.is_empty() {
    <ul class="unmatched" tabindex="0" aria-label="Entries that didn't match">
      for entry in matches.unmatched { <li>{entry}</li> }
    </ul>
  }
}
