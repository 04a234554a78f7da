// The heading, buttons and tabs that go above each of a study's screens.
import icons { Icon }
import widgets/menus
import ../../share/study_terms { Stage }
import ../../src/studies { StudySummary }
import ./layout { Shell }
import ./study_forms { EditStudyDialog }

pub view StudyLayout(id: Text, children: view()) at "/studies/{id}" in Shell {
  live study = await Server.studies.get(id)

  <title>{@study.details.title}</title>
  <header>
    <hgroup>
      <p class="eyebrow">{@study.details.game}</p>
      <h1>{@study.details.title}</h1>
      <p class="row byline"><StageBadge stage={@study.stage}/>"Run by {@study.producer}"</p>
    </hgroup>
    if @study.part == :producer { <StudyButtons study={@study}/> }
  </header>
  children()
}

pub view StageBadge(stage: Stage) {
  <span class="badge" class.success={stage == :open} class.primary={stage == :closed}>
    {stage.label}
  </span>
}

view StudyButtons(study: StudySummary) {
  var is_editing = false

  <div class="row">
    <menus.Menu class="icon" aria-label="More">
      view label() { <Icon name={icons.ellipsis}/> }
      <menus.MenuItem on.click={@is_editing = true}>"Edit details"</menus.MenuItem>
    </menus.Menu>
  </div>
  if @is_editing {
    <EditStudyDialog study={study} on.close={@is_editing = false}/>
  }
}
