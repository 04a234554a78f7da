// A closer look at one add-on.
import calls
import locale
import ../../share/fairest { Fairest }
import ../../share/prices { Amount, Price }
import ../../share/study_terms { Currency }
import ../../src/picks
import ../../src/results { Finding, Results }
import ../../src/studies { StudySummary }
import ./answer_table { AnswerTable }
import ./chart { Chart }
import ./chart_geometry { axis_for }
import ./comparison { Comparison }
import ./figures { money, money_range }
import ./scope_views { NoPrices, has_segments }
import ./trial { Groups, StorePrices, TrialField }

pub view Explorer(study: StudySummary, results: Results, finding: Finding, first_trial: Int) {
  live currency = study.details.currency
  var trial: Price = Amount.units(first_trial)

  if finding.fairest is some(fairest) {
    <Workbench
      study={study}
      results={results}
      finding={finding}
      fairest={fairest}
      trial={edit @trial}
    />
  } else {
    <NoPrices scope={results.scope} stage={study.stage}/>
    <div class="stack lone-trial">
      <TrialField currency={@currency} value={edit @trial}/>
      if study.part == :producer {
        <PickButton study={study} finding={finding} trial={@trial}/>
      }
    </div>
  }
  if has_segments(results) {
    <Comparison tallies={results.comparison} cents={@trial.units} currency={@currency}/>
  }
  if not results.answers.is_empty() {
    <div>
      <AnswerTable
        name={finding.add_on.details.name}
        answers={results.answers}
        has_segments={has_segments(results)}
        cents={@trial.units}
        currency={@currency}
      />
    </div>
  }
}

// For an add-on that nobody on the panel has priced, so there's no suggestion to start from.
pub view UnpricedPick(study: StudySummary, finding: Finding) {
  var trial = finding.pick

  <div class="stack lone-trial">
    <TrialField currency={study.details.currency} value={edit @trial}/>
    <PickButton study={study} finding={finding} trial={@trial}/>
  </div>
}

view Workbench(
  study: StudySummary,
  results: Results,
  finding: Finding,
  fairest: Fairest,
  edit trial: Price,
) {
  live currency = study.details.currency
  live panel = results.answers.map(answer => answer.prices)
  live axis = axis_for(@panel, fairest.suggestion())

  <article class="card stack roomy">
    <Headline
      finding={finding}
      fairest={fairest}
      currency={@currency}
      whose={if has_segments(results) { some(results.scope.label()) } else { none }}
    />
    <div class="workbench">
      <div class="stack">
        <Chart
          panel={@panel}
          fairest={fairest.ranges}
          axis={@axis}
          currency={@currency}
          trial={edit @trial}
        />
        <StorePrices
          trial={edit @trial}
          panel={@panel}
          around={fairest.suggestion()}
          currency={@currency}
        />
      </div>
      <div class="stack">
        <TrialField currency={@currency} value={edit @trial}/>
        <Groups answers={results.answers} cents={@trial.units}/>
        if study.part == :producer {
          <PickButton study={study} finding={finding} trial={@trial}/>
        }
      </div>
    </div>
  </article>
}

// With fewer answers than this, one more can move the fairest prices a long way.
const steady_panel_size = 10

view Headline(finding: Finding, fairest: Fairest, currency: Currency, whose: Text?) {
  <hgroup class="headline">
    if whose is some(label) { <p class="eyebrow">{label}</p> }
    <h2>
      "{finding.add_on.details.name}: fairest at "
      <em>
        {locale.list(fairest.ranges.map(range => money_range(range, currency)), :disjunction)}
      </em>
    </h2>
    <p>
      "Rejected by {fairest.rejections} of {finding.answer_count.with_noun("tester", "testers")}, and no price does better."
      " We suggest {money(fairest.suggestion(), currency)}."
      if finding.answer_count < steady_panel_size { " With so few answers, take it as a hint." }
    </p>
  </hgroup>
}

view PickButton(study: StudySummary, finding: Finding, trial: Price?) {
  live decision = calls.deciding_on(finding.pick)
  live new_pick = if finding.pick == trial { none } else { trial }

  <button
    data-tip="Only the studio sees which price you pick."
    disabled={trial is none}
    on.click={await Server.picks.set(study.id, finding.add_on.id, @decision.seen, @new_pick)}
  >
    if @new_pick is some(price) {
      "Pick {money(price.units, study.details.currency)}"
    } else if trial is none {
      "Pick"
    } else {
      "Clear the pick"
    }
  </button>
}
