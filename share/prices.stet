// A tester's four prices, and how a panel of testers divides at a trial price.
import json { Json }

// Prices are typed and saved as decimals, and compared and drawn as whole cents.
pub type Amount = Decimal(2)
pub type Price = Amount where 0 <= it <= 99_999.99, "Enter a price from 0 to 99,999.99."

// With a condition for each step, a form shows its message at the price that's out of order.
pub data Prices { suspicious: Price, bargain: Price, expensive: Price, out_of_question: Price }
  where suspicious < bargain, "Each price has to be higher than the one before it.",
    bargain < expensive, "Each price has to be higher than the one before it.",
    expensive < out_of_question, "Each price has to be higher than the one before it."

// The same record is saved and sent, so that one `where` guards the form, the call and the store.
pub Prices is Json

pub table Verdict | label: Str {
  too_cheap       | "Too cheap"
  acceptable      | "Acceptable"
  too_expensive   | "Too expensive"
}

pub fn Prices.verdict(self, cents: Int) -> Verdict {
  // Each group is defined without the others, so these say that exactly one of them fits.
  claim (result == :too_cheap) == (cents <= @suspicious.units)
  claim (result == :acceptable) == (@suspicious.units < cents < @out_of_question.units)
  claim (result == :too_expensive) == (cents >= @out_of_question.units)

  // Nobody is said to reject a price from their own "bargain" to their own "getting expensive".
  claim if @bargain.units <= cents <= @expensive.units { result == :acceptable }

  if cents <= @suspicious.units { return :too_cheap }
  if cents >= @out_of_question.units { return :too_expensive }
  :acceptable
}

pub fn group_size(panel: [Prices], cents: Int, verdict: Verdict) -> Int {
  panel.count(prices => prices.verdict(cents) == verdict)
}

// No tester is left out of the groups, or counted in two of them.
pub proof fn groups_add_up(panel: [Prices], cents: Int) {
  claim group_size(panel, cents, :too_cheap)
      + group_size(panel, cents, :acceptable)
      + group_size(panel, cents, :too_expensive)
    == panel.size
}

pub table Opinion | label: Str {
  suspicious      | "Suspiciously cheap"
  bargain         | "A bargain"
  expensive       | "Getting expensive"
  out_of_question | "Out of the question"
}

pub fn Prices.cents_for(self, opinion: Opinion) -> Int {
  match opinion {
    :suspicious => @suspicious.units
    :bargain => @bargain.units
    :expensive => @expensive.units
    :out_of_question => @out_of_question.units
  }
}

// Whoever finds a price cheap finds every lower one cheap too, and likewise for the dear ones.
fn Prices.holds(self, opinion: Opinion, cents: Int) -> Bool {
  // The outer curves agree with the groups.
  claim if opinion == :suspicious { result == (@verdict(cents) == :too_cheap) }
  claim if opinion == :out_of_question { result == (@verdict(cents) == :too_expensive) }

  // The inner ones turn at the tester's two middle prices, and include those.
  claim if opinion == :bargain { result == (cents <= @bargain.units) }
  claim if opinion == :expensive { result == (cents >= @expensive.units) }

  match opinion {
    :suspicious | :bargain => cents <= @cents_for(opinion)
    :expensive | :out_of_question => cents >= @cents_for(opinion)
  }
}

// How many testers hold this opinion of a price.
pub fn curve_height(panel: [Prices], opinion: Opinion, cents: Int) -> Int {
  claim result == match opinion {
    :suspicious => group_size(panel, cents, :too_cheap)
    :bargain => panel.count(prices => cents <= prices.bargain.units)
    :expensive => panel.count(prices => cents >= prices.expensive.units)
    :out_of_question => group_size(panel, cents, :too_expensive)
  }

  panel.count(prices => prices.holds(opinion, cents))
}

// The chart never contradicts itself.
pub proof fn curves_agree(panel: [Prices], cents: Int) {
  // Each inner curve is at or above its outer one.
  claim curve_height(panel, :suspicious, cents) <= curve_height(panel, :bargain, cents)
  claim curve_height(panel, :out_of_question, cents) <= curve_height(panel, :expensive, cents)

  // Nobody is counted as finding one price both a bargain and expensive.
  claim curve_height(panel, :bargain, cents) + curve_height(panel, :expensive, cents) <= panel.size
}

// Raising a price never makes more testers find it cheap, or fewer find it dear.
pub proof fn curves_go_one_way(panel: [Prices], opinion: Opinion, low: Int, high: Int) {
  require low <= high
  claim if opinion is :suspicious | :bargain {
    curve_height(panel, opinion, low) >= curve_height(panel, opinion, high)
  } else {
    curve_height(panel, opinion, low) <= curve_height(panel, opinion, high)
  }
}
