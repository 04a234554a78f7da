// Trying a price, and seeing how the panel divides.
import ../../share/prices { Amount, Price, Prices, Verdict, group_size }
import ../../share/study_terms { Currency }
import ../../src/results { Answer }
import ./figures { money, share_of, tester_label }

pub view TrialField(currency: Currency, ...input) {
  <div>
    <label class="trial-field">
      "Try a price"
      <span class="input">
        <input aria-label="Try a price" inputmode="decimal" autocomplete="off" .../>
        <span class="muted">{currency.code}</span>
      </span>
    </label>
  </div>
}

// Each tester is one dot, in one of the three groups.
pub view Groups(answers: List<Answer>, cents: Int) {
  live panel = answers.map(answer => answer.prices)

  <ul class="groups" class.crowded={answers.size > 60}>
    for verdict in Verdict.all {
      size = group_size(@panel, cents, verdict)
      <li class="verdict-{verdict.name}">
        <span>{verdict.label}</span>
        <small>"{size} of {answers.size}"</small>
        <strong>{share_of(size, answers.size)}</strong>
        <div class="dots" aria-hidden="true">
          for i, answer in answers if answer.prices.verdict(cents) == verdict key i {
            <i class.mine={answer.is_mine} data-tip={tester_label(answer, i)}></i>
          }
        </div>
      </li>
    }
  </ul>
  if answers.first_where(answer => answer.is_mine) is some(mine) {
    <p class="muted">
      "Yours is the ringed dot: {mine.prices.verdict(cents).label.lower_ascii()}."
    </p>
  }
}

// In cents. These are the prices that a mobile store's add-ons usually have.
const store_prices: List<Int> = [
  49, 99, 149, 199, 299, 399, 499, 599, 699, 799, 899, 999, 1_199, 1_499, 1_999, 2_499, 2_999,
  3_999, 4_999, 6_999, 9_999, 14_900, 19_900, 29_900, 49_900, 99_900,
]

pub view StorePrices(
  trial: Price,
  panel: List<Prices>,
  around: Int,
  currency: Currency,
  on.choose: Price,
) {
  live nearest = store_prices.sorted_by(cents => (cents - around).abs())[..6].sorted()

  <div class="store-prices" role="group" aria-label="Usual store prices">
    for cents in @nearest {
      <button
        aria-label="Try {money(cents, currency)}"
        aria-pressed={cents == trial.units}
        on.click={on.choose(Amount.units(cents))}
      >
        <b>{money(cents, currency)}</b>
        <small>"{share_of(group_size(panel, cents, :acceptable), panel.size)} accept"</small>
      </button>
    }
  </div>
}
