// The heading, buttons and tabs that go above each of a study's screens.
import router
import widgets/tabs
import ../../share/study_terms { Stage }
import ../../src/studies { StudySummary }
import ./layout { Frame }
import ./study_buttons { StudyButtons }

pub view StudyLayout(id: Text, children: view()) at "/studies/{id}" in Frame {
  live study = await Server.studies.get(id)

  // The server runs a followed query again after anyone's save, and the results are too costly to
  // work out that often for a whole panel. Only the studio's can change after the close.
  task live {
    run while @study.stage != :closed or @study.part != :tester

    await Server.follow_changes()
  }

  <title>{@study.details.title}</title>
  <header>
    <hgroup>
      <p class="eyebrow">{@study.details.game}</p>
      <h1>{@study.details.title}</h1>
      <p class="row byline"><StageBadge stage={@study.stage}/>"Run by {@study.producer}"</p>
    </hgroup>
    if @study.part != :tester { <StudyButtons study={@study}/> }
  </header>
  if @study.part == :tester and @study.stage != :closed {
    children()
  } else {
    <StudyTabs id={id} is_tester={@study.part == :tester}>children()</StudyTabs>
  }
}

table Section | label: Str {
  add_ons     | "Add-ons"
  panel       | "Panel"
  results     | "Results"
}

view StudyTabs(id: Text, is_tester: Bool, children: view()) {
  live sections = Section.all.filter(section => section != :panel or not is_tester)
  live current = Section.from_name(router.segments().get(2) else "") else :add_ons

  fn go_to(section: Section) {
    router.push(if section == :add_ons { "/studies/{id}" } else { "/studies/{id}/{section.name}" })
  }

  <tabs.Tabs
    id="study"
    aria-label="Parts of the study"
    items={@sections}
    selected={@current}
    on.select={go_to(value)}
  >
    view label(section) { {section.label} }
  </tabs.Tabs>
  <tabs.Panel id="study" class="stack roomy">children()</tabs.Panel>
}

pub view StageBadge(stage: Stage) {
  <span class="badge" class.success={stage == :open} class.primary={stage == :closed}>
    {stage.label}
  </span>
}
