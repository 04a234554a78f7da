// Choosing whose results are shown, and saying whose they are.
import ../../share/segment_terms { Scope }
import ../../share/study_terms { Stage }
import ../../src/results { Results }

pub fn has_segments(results: Results) -> Bool { not results.comparison.is_empty() }

fn testers_in(scope: Scope) -> Text {
  if scope == :whole_panel { "the whole panel" } else { "the testers in \"{scope.label()}\"" }
}

pub view ScopePicker(results: Results, on.choose: Text) {
  live scopes = results.comparison.map(row => row.scope).sorted_by(scope => scope != :whole_panel)

  <div class="row scope-picker">
    <label>
      "Results for"
      <select value={results.scope.id()} on.change={on.choose(value)}>
        for scope in @scopes key scope.id() { <option value={scope.id()}>{scope.label()}</option> }
      </select>
    </label>
    <p class="muted" role="status">"These are the results of {testers_in(results.scope)}."</p>
  </div>
}

pub view NoPrices(scope: Scope, stage: Stage) {
  <p class="empty">
    if scope != :whole_panel {
      "None of {testers_in(scope)} priced this add-on."
    } else if stage == :closed {
      "Nobody priced this add-on."
    } else {
      "No prices yet. The curves appear with the first tester's answer."
    }
  </p>
}
