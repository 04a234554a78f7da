// What a copy's Panel says about the testers who were copied to it.
import icons { Icon }
import router
import ../../src/copies { Copied, Reason }

// This only carries a report from the original's screen to the copy's.
var unseen: Copied? = none

pub fn go_to_copy(copied: Copied) {
  @unseen = copied
  router.push("/studies/{copied.study_id}/panel")
}

pub view CopyReport(study_id: Text) {
  var report = if @unseen?.study_id == study_id { @unseen } else { none }

  // So that it's gone if they leave and come back.
  task mark_seen { @unseen = none }

  if @report is some(copied) {
    <div class="alert copy-report" class.warning={not copied.left_out.is_empty()} role="status">
      <div>
        <p>{headline(copied)}</p>
        if not copied.left_out.is_empty() {
          <ul tabindex="0" aria-label="Who was left out">
            for person in copied.left_out.sorted_by(it => it.name else "") {
              <li>"{person.name else "Someone"} was left out because {why(person.reason)}."</li>
            }
          </ul>
        }
      </div>
      <button class="ghost icon small" aria-label="Dismiss" on.click={@report = none}>
        <Icon name={icons.x}/>
      </button>
    </div>
  }
}

fn headline(copied: Copied) -> Text {
  if copied.count == 0 and copied.left_out.is_empty() { return "There were no testers to copy." }
  "{copied.count.with_noun("tester was", "testers were")} copied."
}

table why(reason: Reason) -> Str {
  :disabled  => "their account is disabled"
  :in_studio => "they're now in the studio, and so can't be put on a panel"
  :withdrawn => "their invitation was withdrawn"
}
