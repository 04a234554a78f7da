// A closer look at one add-on.
import calls
import locale
import ../../share/fairest { Fairest }
import ../../share/prices { Amount, Price }
import ../../share/study_terms { Currency }
import ../../src/picks
import ../../src/results { Finding, Results }
import ../../src/studies { StudySummary }
import ./answer_table { AnswerTable }
import ./chart { Chart }
import ./chart_geometry { axis_for }
import ./comparison { Comparison }
import ./figures { money, money_range }
import ./scope_views { NoPrices, has_segments }
import ./trial { Groups, StorePrices, TrialField }

// Who has priced the add-on, with their fairest prices. If nobody in the chosen segment has, the
// whole panel's stand in, so that the trial price outlasts a segment with no answers.
type Pricing = in_scope(Fairest) | only_elsewhere(Fairest) | unpriced

fn pricing_of(results: Results) -> Pricing {
  if results.chosen?.fairest is some(fairest) { return :in_scope(fairest) }
  some(whole_panel) =
    results.comparison.first_where(row => row.scope == :whole_panel) else return :unpriced
  :only_elsewhere(whole_panel.fairest else return :unpriced)
}

fn first_trial(pricing: Pricing, pick: Price?) -> Price? {
  match pricing {
    :in_scope(fairest) | :only_elsewhere(fairest) => Amount.units(fairest.suggestion())
    :unpriced => pick
  }
}

// When a view goes, the page warns of any typing that it held in a var or an `edit` parameter. A
// trial price is never saved, so this view stays as the add-on changes, and it alone holds that.
pub view Explorer(study: StudySummary, results: Results, finding: Finding) {
  live currency = study.details.currency
  live pricing = pricing_of(results)
  live is_priced = @pricing is not :unpriced
  var trial = first_trial(@pricing, finding.pick)

  task start_afresh {
    restart on finding.add_on.id, @is_priced

    @trial = first_trial(@pricing, finding.pick)
  }

  <TrialArea
    study={study}
    results={results}
    finding={finding}
    pricing={@pricing}
    trial={@trial}
    on.choose={@trial = value}
  >
    // A field that's tied to `price` can't make it none, so the figures outlast a slip in typing.
    // With no figures, the field may be blank.
    if @is_priced and @trial is some(price) {
      <TrialField currency={@currency} value={edit price}/>
    } else {
      <TrialField currency={@currency} value={edit @trial}/>
    }
  </TrialArea>
  if has_segments(results) {
    <Comparison
      tallies={results.comparison}
      cents={if @is_priced { @trial?.units } else { none }}
      currency={@currency}
    />
  }
  if not results.answers.is_empty() and @trial is some(price) {
    <div key={finding.add_on.id}>
      <AnswerTable
        name={finding.add_on.details.name}
        answers={results.answers}
        has_segments={has_segments(results)}
        cents={price.units}
        currency={@currency}
      />
    </div>
  }
}

// Puts the field for the trial price, which is `children`, beside a chart, by itself or nowhere.
view TrialArea(
  study: StudySummary,
  results: Results,
  finding: Finding,
  pricing: Pricing,
  trial: Price?,
  on.choose: Price,
  children: view(),
) {
  if pricing is :in_scope(fairest) and trial is some(price) {
    <Workbench
      key={finding.add_on.id}
      study={study}
      results={results}
      finding={finding}
      fairest={fairest}
      trial={price}
      on.choose={on.choose(value)}
    >
      children()
    </Workbench>
  } else {
    <NoPrices scope={results.scope} stage={study.stage}/>

    // With no chart, a price is only good for comparing the other segments, or for picking.
    if pricing is :only_elsewhere(_) or study.part.may_pick() {
      <LoneTrial
        key={(finding.add_on.id, pricing is :unpriced)}
        study={study}
        finding={finding}
        trial={trial}
      >
        children()
      </LoneTrial>
    }
  }
}

// The field with no chart. It names the add-on, since on a phone its card may be out of sight.
view LoneTrial(study: StudySummary, finding: Finding, trial: Price?, children: view()) {
  <div class="stack lone-trial">
    <h2>"A price for {finding.add_on.details.name}"</h2>
    children()
    if study.part.may_pick() {
      <PickButton study={study} finding={finding} trial={trial}/>
    }
  </div>
}

// `children` is the field for the trial price.
view Workbench(
  study: StudySummary,
  results: Results,
  finding: Finding,
  fairest: Fairest,
  trial: Price,
  on.choose: Price,
  children: view(),
) {
  live currency = study.details.currency
  live panel = results.answers.map(answer => answer.prices)
  live axis = axis_for(@panel, fairest.suggestion())

  <article class="card stack roomy">
    <Headline
      finding={finding}
      fairest={fairest}
      currency={@currency}
      whose={if has_segments(results) { some(results.scope.label()) } else { none }}
    />
    <div class="workbench">
      <div class="stack">
        <Chart
          panel={@panel}
          fairest={fairest.ranges}
          axis={@axis}
          currency={@currency}
          trial={trial}
          on.choose={on.choose(value)}
        />
        <StorePrices
          trial={trial}
          panel={@panel}
          around={fairest.suggestion()}
          currency={@currency}
          on.choose={on.choose(value)}
        />
      </div>
      <div class="stack">
        children()
        <Groups answers={results.answers} cents={trial.units}/>
        if study.part.may_pick() {
          <PickButton study={study} finding={finding} trial={trial}/>
        }
      </div>
    </div>
  </article>
}

// With fewer answers than this, one more can move the fairest prices a long way.
const steady_panel_size = 10

view Headline(finding: Finding, fairest: Fairest, currency: Currency, whose: Text?) {
  <hgroup class="headline">
    if whose is some(label) { <p class="eyebrow">{label}</p> }
    <h2>
      "{finding.add_on.details.name}: fairest at "
      <em>
        {locale.list(fairest.ranges.map(range => money_range(range, currency)), :disjunction)}
      </em>
    </h2>
    <p>
      "Rejected by {fairest.rejections} of {finding.answer_count.with_noun("tester", "testers")}, and no price does better."
      " We suggest {money(fairest.suggestion(), currency)}."
      if finding.answer_count < steady_panel_size { " With so few answers, take it as a hint." }
    </p>
  </hgroup>
}

view PickButton(study: StudySummary, finding: Finding, trial: Price?) {
  live decision = calls.deciding_on(finding.pick)
  live new_pick = if finding.pick == trial { none } else { trial }

  <button
    data-tip="Only the studio sees which price you pick."
    disabled={trial is none}
    on.click={await Server.picks.set(study.id, finding.add_on.id, @decision.seen, @new_pick)}
  >
    if @new_pick is some(price) {
      "Pick {money(price.units, study.details.currency)}"
    } else if trial is none {
      "Pick"
    } else {
      "Clear the pick"
    }
  </button>
}
