// The first screen has a card for each study that the user may see.
import icons { Icon }
import ../../src/account
import ../../src/studies { StudySummary }
import ./layout { Shell }
import ./study_forms { NewStudyDialog }

view Home() at "/" in Shell {
  live summaries = await Server.studies.list()
  live is_staff = await Server.account.is_staff()
  var is_starting = false

  <title>"Studies"</title>
  <header>
    <h1>"Price studies"</h1>
    if @is_staff {
      <button class="primary" on.click={@is_starting = true}>
        <Icon name={icons.plus}/>"New study"
      </button>
    }
  </header>
  <ul class="card-grid">
    for study in @summaries { <StudyCard study={study}/> }
  </ul>
  if @is_starting { <NewStudyDialog on.close={@is_starting = false}/> }
}

view StudyCard(study: StudySummary) {
  <li class="card study-card">
    <p class="eyebrow">{study.details.game}</p>
    <h3><a href="/studies/{study.id}">{study.details.title}</a></h3>
    <span class="badge">{study.stage.label}</span>
  </li>
}
