// The heading, buttons and tabs that go above each of a study's screens.
import icons { Icon }
import router
import widgets/menus
import widgets/tabs
import ../../share/study_terms { Stage }
import ../../src/studies { StudySummary }
import ./layout { Shell }
import ./study_forms { EditStudyDialog }

pub view StudyLayout(id: Text, children: view()) at "/studies/{id}" in Shell {
  live study = await Server.studies.get(id)

  <title>{@study.details.title}</title>
  <header>
    <hgroup>
      <p class="eyebrow">{@study.details.game}</p>
      <h1>{@study.details.title}</h1>
      <p class="row byline"><StageBadge stage={@study.stage}/>"Run by {@study.producer}"</p>
    </hgroup>
    if @study.part == :producer { <StudyButtons study={@study}/> }
  </header>
  if @study.part == :tester { children() } else { <StudyTabs id={id}>children()</StudyTabs> }
}

table Section | label: Str {
  add_ons     | "Add-ons"
  panel       | "Panel"
}

view StudyTabs(id: Text, children: view()) {
  live current = Section.from_name(router.segments().get(2) else "") else :add_ons

  fn go_to(section: Section) {
    router.push(if section == :add_ons { "/studies/{id}" } else { "/studies/{id}/{section.name}" })
  }

  <tabs.Tabs
    id="study"
    aria-label="Parts of the study"
    items={Section.all}
    selected={@current}
    on.select={go_to(value)}
  >
    view label(section) { {section.label} }
  </tabs.Tabs>
  <tabs.Panel id="study" class="stack roomy">children()</tabs.Panel>
}

pub view StageBadge(stage: Stage) {
  <span class="badge" class.success={stage == :open} class.primary={stage == :closed}>
    {stage.label}
  </span>
}

view StudyButtons(study: StudySummary) {
  var is_editing = false

  <div class="row">
    <menus.Menu class="icon" aria-label="More">
      view label() { <Icon name={icons.ellipsis}/> }
      <menus.MenuItem on.click={@is_editing = true}>"Edit details"</menus.MenuItem>
    </menus.Menu>
  </div>
  if @is_editing {
    <EditStudyDialog study={study} on.close={@is_editing = false}/>
  }
}
