// Moving testers to a segment by pasting their email addresses.
import ../../share/segment_terms { Scope, Segment, max_pasted, places_among, scope_of }
import ../../src/segments { Matches }

pub view PasteForm(study_id: Text, segments: List<Segment>) {
  live destinations = places_among(segments).map(scope_of)
  var choice: Text? = none  // a destination's id, which is kept even if its segment is deleted
  var addresses = ""
  var outcome: Matches? = none

  <form
    class="card stack"
    on.submit={
      @outcome = none
      segment_id = if @choice == Scope.no_segment.id() { none } else { @choice }
      @outcome = await Server.segments.paste(study_id, segment_id, @addresses)
      @addresses = ""
    }
  >
    <hgroup>
      <h3>"Sort by email address"</h3>
      <p>
        "Paste up to {max_pasted.with_commas()}. Everyone on the panel whose address is there is moved, and nobody is added."
      </p>
    </hgroup>
    <textarea class="addresses" aria-label="Email addresses" value={edit @addresses}></textarea>
    <div class="row field-and-button">
      <select aria-label="Segment to move them to" value={edit @choice}>
        <option value="">"Choose a segment"</option>
        for scope in @destinations key scope.id() {
          <option value={scope.id()}>{scope.label()}</option>
        }

        // If this went, the browser would show another choice in its place.
        if @choice is some(id) and not @destinations.any(scope => scope.id() == id) {
          <option value={id}>"A deleted segment"</option>
        }
      </select>
      <button disabled={@choice is none or @addresses.is_blank()}>"Move them"</button>
    </div>
    <div role="status">
      if @outcome is some(matches) { <Outcome matches={matches}/> }
    </div>
  </form>
}

view Outcome(matches: Matches) {
  <p class="matched">
    "{matches.count.with_commas()} matched."
    if not matches.unmatched.is_empty() {
      " {matches.unmatched.size.with_commas()} didn't match anyone on the panel:"
    }
  </p>
  if not matches.unmatched.is_empty() {
    <ul class="unmatched" tabindex="0" aria-label="Entries that didn't match">
      for entry in matches.unmatched { <li>{entry}</li> }
    </ul>
  }
}
