// How sums of money and shares of the panel are written.
import locale
import ../../share/fairest { PriceRange }
import ../../share/study_terms { Currency }
import ../../src/results { Answer }
import ../../src/studies { Progress }

pub fn money(cents: Int, currency: Currency) -> Text { locale.money_minor(cents, currency.code) }

pub fn finished(progress: Progress) -> Text {
  "{progress.done} of {progress.total.with_noun("tester", "testers")} finished"
}

pub fn money_range(range: PriceRange, currency: Currency) -> Text {
  if range.low == range.high { return money(range.low, currency) }
  "{money(range.low, currency)}–{money(range.high, currency)}"
}

// Near either end it has a decimal, so that 0% is always nobody and 100% is everybody.
pub fn share_of(count: Int, total: Int) -> Text {
  is_near_an_end = 100 * min(count, total - count) < total
  locale.percent(F64(count) / F64(total), max_decimals: if is_near_an_end { 1 } else { 0 })
}

pub fn tester_label(answer: Answer, position: Int) -> Text {
  answer.name else if answer.is_mine { "You" } else { "Tester {position + 1}" }
}
