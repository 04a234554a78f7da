// A study's first screen, where the studio sees its add-ons and a tester prices them.
import ../../src/answers
import ../../src/studies
import ./add_on_list { AddOnList }
import ./questionnaire { Questionnaire }
import ./study_layout { StudyLayout }

view StudyScreen(id: Text) at "/studies/{id}" in StudyLayout {
  live study = await Server.studies.get(id)
  live questions = await Server.answers.mine(id)

  if not @study.details.intro.is_blank() { <p class="intro">{@study.details.intro}</p> }
  if @study.part == :tester {
    <Questionnaire study={@study} questions={@questions}/>
  } else {
    <AddOnList study={@study}/>
  }
}
