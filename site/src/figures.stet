// How sums of money and shares of the panel are written.
import locale
import ../../share/fairest { PriceRange }
import ../../share/study_terms { Currency }
import ../../src/results { Answer }
import ../../src/studies { Progress }

pub fn money(cents: Int, currency: Currency) -> Text { locale.money_minor(cents, currency.code) }

pub fn finished(progress: Progress) -> Text {
  "{progress.done} of {progress.total.with_noun("tester", "testers")} finished"
}

pub fn money_range(range: PriceRange, currency: Currency) -> Text {
  if range.low == range.high { return money(range.low, currency) }
  "{money(range.low, currency)}–{money(range.high, currency)}"
}

pub fn share_of(count: Int, total: Int) -> Text { locale.percent(F64(count) / F64(total)) }

pub fn tester_label(answer: Answer, position: Int) -> Text {
  answer.name else if answer.is_mine { "You" } else { "Tester {position + 1}" }
}
