// Where a tester gives four prices for each of a study's add-ons.
import calls
import editing { Draft }
import icons { Icon }
import widgets/dialog
import ../../share/prices { Opinion, Price, Prices }
import ../../share/study_terms { Currency }
import ../../src/answers { Question }
import ../../src/studies { StudySummary }
import ./add_on_views { AddOnPitch }
import ./figures { money }

pub view Questionnaire(study: StudySummary, questions: List<Question>) {
  if study.stage == :open {
    <p class="alert" class.success={study.progress.done == study.progress.total} role="status">
      <Icon name={icons.lock}/>
      <span>
        <b>"You've priced {study.progress.done} of {study.progress.total}."</b>
        " The studio sees your prices with your name. Other testers see them only after the study closes, and without it."
      </span>
    </p>
  }
  for question in questions key question.add_on.id {
    <QuestionCard study={study} question={question}/>
  }
}

view QuestionCard(study: StudySummary, question: Question) {
  var is_changing = false

  <article class="card stack question" tabindex="-1" aria-label={question.add_on.details.name}>
    <AddOnPitch study_id={study.id} add_on={question.add_on}/>
    if study.stage == :open and (@is_changing or question.answer is none) {
      <PriceForm study={study} question={question} on.close={@is_changing = false}/>
    } else if question.answer is some(prices) {
      <GivenPrices prices={prices} currency={study.details.currency}/>
      if study.stage == :open {
        <div class="row">
          <span class="status success">"Saved"</span>
          <button
            class="end"
            aria-label="Change your prices for {question.add_on.details.name}"
            on.click={@is_changing = true}
          >
            "Change"
          </button>
          <WithdrawButton study_id={study.id} question={question} prices={prices}/>
        </div>
      }
    } else {
      <p class="muted">"The study closed before you priced this."</p>
    }
  </article>
}

view GivenPrices(prices: Prices, currency: Currency) {
  <dl class="four-prices">
    for opinion in Opinion.all {
      <div class="opinion-{opinion.name}">
        <dt>{opinion.label}</dt><dd>{money(prices.cents_for(opinion), currency)}</dd>
      </div>
    }
  </dl>
}

view WithdrawButton(study_id: Text, question: Question, prices: Prices) {
  live label = "Withdraw your prices for {question.add_on.details.name}"
  live decision = calls.deciding_on(prices)

  <button
    class="ghost"
    aria-label={@label}
    on.click={
      if await dialog.confirm("{@label}?", accept: "Withdraw them", is_destructive: true) {
        await Server.answers.withdraw(study_id, question.add_on.id, @decision.seen)
      }
    }
  >
    "Withdraw"
  </button>
}

view PriceForm(study: StudySummary, question: Question, on.close) {
  live currency = study.details.currency
  var draft = Draft.of(question.answer)

  <form
    edits={edit @draft}
    key={question.add_on.id}
    on.submit={
      await Server.answers.give(study.id, question.add_on.id, form)
      on.close()
    }
  >
    <div class="four-prices">
      <PriceField opinion={:suspicious} currency={@currency} price={edit @draft.suspicious}/>
      <PriceField
        opinion={:bargain}
        currency={@currency}
        price={edit @draft.bargain}
        previous={@draft.suspicious.value()}
      />
      <PriceField
        opinion={:expensive}
        currency={@currency}
        price={edit @draft.expensive}
        previous={@draft.bargain.value()}
      />
      <PriceField
        opinion={:out_of_question}
        currency={@currency}
        price={edit @draft.out_of_question}
        previous={@draft.expensive.value()}
      />
    </div>
    <footer>
      if question.answer is not none {
        <button type="button" on.click={on.close()}>"Cancel"</button>
      }
      <button class="primary" aria-label="Save prices for {question.add_on.details.name}">
        "Save prices"
      </button>
    </footer>
  </form>
}

table prompt(opinion: Opinion) -> Str {
  :suspicious      => "So low that you'd doubt it's any good."
  :bargain         => "Great value. You'd buy it gladly."
  :expensive       => "You might buy it, but you'd think twice."
  :out_of_question => "So high that you wouldn't consider it."
}

view PriceField(
  opinion: Opinion,
  currency: Currency,
  edit price: Draft<Price>,
  previous: Price? = none,
) {
  <div class="opinion-{opinion.name}">
    <label>
      {opinion.label}
      <span class="input">
        <input
          aria-label={opinion.label}
          inputmode="decimal"
          autocomplete="off"
          value={edit @price}
          required
        />
        <span class="muted">{currency.code}</span>
      </span>
      if previous is some(floor) and @price.value() is some(typed) and typed <= floor {
        <small class="danger">"Needs to be more than {money(floor.units, currency)}."</small>
      } else {
        <small>{prompt(opinion)}</small>
      }
    </label>
  </div>
}
