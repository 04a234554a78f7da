// Finds the prices that the fewest testers reject.
import ./prices { Amount, Price, Prices, group_size, groups_add_up }

// In cents, with both ends included.
pub data PriceRange { low: Int, high: Int } where 0 <= low <= high

pub fn PriceRange.has(self, cents: Int) -> Bool { @low <= cents <= @high }

fn PriceRange.middle(self) -> Int { @low + (@high - @low) / 2 }

fn rejections(panel: [Prices], cents: Int) -> Int {
  // The claims below rest on this count, so this ties it to the prices that testers named.
  claim result == panel.count(
    prices => cents <= prices.suspicious.units or cents >= prices.out_of_question.units
  )

  group_size(panel, cents, :too_cheap) + group_size(panel, cents, :too_expensive)
}

// `rejections` is how many testers reject each price in `ranges`.
pub data Fairest { ranges: List<PriceRange>, rejections: Int }

pub fn Fairest.has(self, cents: Int) -> Bool { @ranges.any(range => range.has(cents)) }

pub fn fairest_prices(panel: [Prices]) -> Fairest? {
  claim (result is none) == panel.is_empty()

  // No price does better, and the ranges have exactly the prices that do as well.
  claim if result is some(found) {
    every cents: Int {
      rejections(panel, cents) >= found.rejections
        and found.has(cents) == (rejections(panel, cents) == found.rejections)
    }
  }

  // There's always a price to offer, and it's never one that everybody rejects.
  claim if result is some(found) { found.ranges.size > 0 and found.rejections < panel.size }

  // Each of them can be typed or picked, so the page can start its trial price at the suggestion.
  claim if result is some(found) {
    every cents: Int {
      if found.has(cents) { Price.of(Amount.units(cents)) is not none }
    }
  }

  points = turning_points(panel)
  fewest = try points.map(cents => rejections(panel, cents)).min()

  // Somebody accepts the fairest price, and nobody accepts one that's outside the turning points.
  proof someone_accepts(panel, panel[0].suspicious.units + 1)
  prove fewest < panel.size
  prove every cents: Int {
    if cents < points[0] or cents >= points[points.size - 1] {
      rejections(panel, cents) == panel.size
    }
  } by {
    someone_accepts(panel, cents)
  }

  var fairest = Fairest { ranges: [], rejections: fewest }
  for next in 1..points.size {
    invariant fairest.rejections == fewest
    invariant every cents: Int {
      fairest.has(cents) == (cents < points[next - 1] and rejections(panel, cents) == fewest)
    }

    invariant every cents: Int {
      if cents < points[next - 1] { rejections(panel, cents) >= fewest }
    }

    (low, high) = (points[next - 1], points[next] - 1)
    prove every cents in low..=high { rejections(panel, cents) == rejections(panel, low) } by {
      level_between_points(panel, low, cents)
    }

    if low <= high and rejections(panel, low) == fewest { fairest.add(PriceRange { low, high }) }
  }

  fairest
}

// The prices at which some tester changes group, in order. Testers name the same few prices over
// and over, so leaving out the repeats saves most of the work.
fn turning_points(panel: [Prices]) -> List<Int> {
  claim result.is_empty() == panel.is_empty()
  claim every later in 0..result.size {
    every earlier in 0..later { result[earlier] <= result[later] }
  }

  claim every prices in panel {
    result.has(prices.suspicious.units + 1) and result.has(prices.out_of_question.units)
  }

  var points = List<Int>()
  for prices in panel {
    (first_accepted, first_too_dear) = (prices.suspicious.units + 1, prices.out_of_question.units)
    if not points.has(first_accepted) { points.push(first_accepted) }
    if not points.has(first_too_dear) { points.push(first_too_dear) }
  }

  points.sorted()
}

// A range that carries straight on from the last one is joined to it.
fn Fairest.add(edit self, range: PriceRange) {
  claim @rejections == old @rejections
  claim every cents: Int { @has(cents) == ((old self).has(cents) or range.has(cents)) }

  if @ranges.last() is some(last) and last.high + 1 == range.low {
    @ranges[@ranges.size - 1] = PriceRange { low: last.low, high: range.high }
  } else {
    @ranges.push(range)
  }
}

// One of the fairest prices, near the middle of a wide range. It ends in 99 if one of them does, as
// a store's prices do, and failing that in 49 or in 9.
pub fn Fairest.suggestion(self) -> Int {
  require @ranges.size > 0
  claim @has(result)
  claim every cents: Int {
    if @has(cents) and cents % 100 == 99 { result % 100 == 99 }
  }

  claim every cents: Int {
    if @has(cents) and cents % 100 == 49 { result % 100 is 99 | 49 }
  }

  claim every cents: Int {
    if @has(cents) and cents % 10 == 9 { result % 10 == 9 }
  }

  widest_first = @ranges.sorted_by(range => range.low - range.high)
  cent_under_multiple(widest_first, 100)
    else cent_under_multiple(widest_first, 50)
    else cent_under_multiple(widest_first, 10)
    else widest_first[0].middle()
}

// A price that's a cent under a multiple of `step`, near the middle of the first range that has
// one.
fn cent_under_multiple(ranges: [PriceRange], step: Int) -> Int? {
  require step is 100 | 50 | 10
  claim if result is some(cents) {
    cents % step == step - 1 and ranges.any(range => range.has(cents))
  } else {
    every range in ranges {
      every cents in range.low..=range.high { cents % step != step - 1 }
    }
  }

  for range in ranges {
    nearest = (range.middle() + 1 + step / 2) / step * step - 1
    if range.has(nearest) { return nearest }
  }

  none
}

proof fn level_between_points(panel: [Prices], low: Int, high: Int) {
  require every prices in panel { prices.verdict(low) == prices.verdict(high) }
  claim rejections(panel, low) == rejections(panel, high)
}

proof fn someone_accepts(panel: [Prices], cents: Int) {
  claim rejections(panel, cents) <= panel.size
  claim (rejections(panel, cents) < panel.size)
    == any prices in panel { prices.verdict(cents) == :acceptable }

  groups_add_up(panel, cents)
}
