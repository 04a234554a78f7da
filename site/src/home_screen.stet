// The first screen has a card for each study that the user may see.
import icons { Icon }
import ../../src/account
import ../../src/studies { StudySummary }
import ./add_on_views { KindTile }
import ./figures { finished }
import ./layout { Shell }
import ./study_forms { NewStudyDialog }
import ./study_layout { StageBadge }

view Home() at "/" in Shell {
  live summaries = await Server.studies.list()
  live is_in_studio = await Server.account.is_staff()
  var is_starting = false

  <title>"Studies"</title>
  <header>
    <hgroup>
      <h1>"Price studies"</h1>
      <p>
        if @is_in_studio {
          "Find out what your testers would pay, before you launch."
        } else {
          "Tell the studio what its add-ons are worth to you."
        }
      </p>
    </hgroup>
    if @is_in_studio {
      <button class="primary" on.click={@is_starting = true}>
        <Icon name={icons.plus}/>"New study"
      </button>
    }
  </header>
  if @summaries.is_empty() {
    <p class="empty">
      if @is_in_studio {
        "No studies yet. Start one, describe its add-ons, and invite a panel of testers."
      } else {
        "Nothing to price yet. A study appears here when its producer adds you, or when you follow its link."
      }
    </p>
  }
  <StudyGroup heading="Under way" listed={@summaries.filter(study => study.stage != :closed)}/>
  <StudyGroup heading="Finished" listed={@summaries.filter(study => study.stage == :closed)}/>
  if @is_starting { <NewStudyDialog on.close={@is_starting = false}/> }
}

view StudyGroup(heading: Str, listed: List<StudySummary>) {
  if listed.is_empty() { return }
  <h2>{heading}</h2>
  <ul class="study-cards">
    for study in listed { <StudyCard study={study}/> }
  </ul>
}

const most_add_ons_shown = 3

view StudyCard(study: StudySummary) {
  <li class="card study-card">
    <div class="top">
      <p class="eyebrow">{study.details.game}</p><StageBadge stage={study.stage}/>
    </div>
    <h3>
      <a
        href={
          if study.stage == :closed { "/studies/{study.id}/results" } else { "/studies/{study.id}" }
        }
      >
        {study.details.title}
      </a>
    </h3>
    <ul>
      for i, add_on in study.add_ons if i < most_add_ons_shown {
        <li><KindTile kind={add_on.details.kind}/>{add_on.details.name}</li>
      }
      if study.add_ons.size > most_add_ons_shown {
        <li class="muted">"and {study.add_ons.size - most_add_ons_shown} more"</li>
      }
    </ul>
    if study.stage == :open {
      <progress
        aria-hidden="true"
        value={study.progress.done}
        max={max(1, study.progress.total)}
      ></progress>
    }
    <small class="muted">{status(study)}</small>
  </li>
}

fn status(study: StudySummary) -> Text {
  (done, total) = (study.progress.done, study.progress.total)
  match (study.stage, study.part) {
    (:draft, _) => "{study.add_ons.size.with_noun("add-on", "add-ons")} and {total.with_noun("tester", "testers")} so far"
    (:open, :tester) => "You've priced {done} of {total}"
    (:closed, :tester) => "The results are in"
    else => finished(study.progress)
  }
}
