// A study's first screen.
import ../../src/studies
import ./add_on_list { AddOnList }
import ./study_layout { StudyLayout }

view StudyScreen(id: Text) at "/studies/{id}" in StudyLayout {
  live study = await Server.studies.get(id)

  if not @study.details.intro.is_blank() { <p class="intro">{@study.details.intro}</p> }
  <AddOnList study={@study}/>
}
