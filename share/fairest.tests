import ./prices { Amount, prices_of }

pub fn fairest_at(low: Int, high: Int, rejections: Int) -> Fairest {
  Fairest { ranges: [PriceRange { low, high }], rejections }
}

fn spans(panel: [Prices]) -> List<(Int, Int)> {
  found = fairest_prices(panel) else return []
  found.ranges.map(range => (range.low, range.high))
}

expect fairest_prices([]) is none

test "the fairest prices are those that the most testers have in common" {
  expect spans([prices_of(1, 2, 5, 8)]) == [(101, 799)]
  expect spans([prices_of(3, 4, 6, 10), prices_of(1, 2, 5, 8), prices_of(20, 30, 40, 50)])
    == [(301, 799)]
}

test "a panel that's split in two has two ranges, unless they touch" {
  expect spans([prices_of(4, 5, 6, 7), prices_of(1, 2, 3, 4)]) == [(101, 399), (401, 699)]
  expect spans([prices_of(3.99, 5, 6, 7), prices_of(1, 2, 3, 4)]) == [(101, 699)]
}

test "the lowest and the highest prices work like any others" {
  expect spans([prices_of(0, 0.01, 0.02, 0.03), prices_of(0, 1, 2, 99_999.99)]) == [(1, 2)]
}

type Step = Int where 1 <= it <= 6

test "the ranges match a walk over every cent" (steps: List<(Step, Step)>) {
  panel = steps.map(
    ((start, width)) => prices_of(
      Amount.units(start),
      Amount.units(start + 1),
      Amount.units(start + 2),
      Amount.units(start + 2 + width),
    )
  )
  accepting =
    List.filled_by(20, cents => steps.count(((start, width)) => start < cents < start + 2 + width))
  var expected = List<(Int, Int)>()
  for cents in 1..20 {
    if accepting[cents] == 0 or accepting[cents] != accepting.max() { continue }
    if accepting[cents - 1] != accepting[cents] { expected.push((cents, cents)) }
    expected[expected.size - 1].1 = cents
  }

  expect spans(panel) == expected
}

fn suggested(ranges: [(Int, Int)]) -> Int {
  Fairest {
    ranges: ranges.map(((low, high)) => PriceRange { low, high }),
    rejections: 0,
  }.suggestion()
}

test "the suggestion looks like a store's price whenever one is among the fairest" {
  expect suggested([(301, 699)]) == 499
  expect suggested([(100, 199)]) == 199 and suggested([(99, 198)]) == 99
  expect suggested([(101, 190), (295, 300)]) == 299
  expect suggested([(101, 199), (301, 699)]) == 499
  expect suggested([(201, 260)]) == 249
  expect suggested([(211, 225)]) == 219
  expect suggested([(1, 3)]) == 2
}

test "a range's only store price is suggested, even from its very edge" {
  (only, room) = each((199, 99), (149, 49), (119, 9))
  for below in 0..=room {
    for above in 0..=room { expect suggested([(only - below, only + above)]) == only }
  }
}

test "a better ending wins over a wider range" {
  expect suggested([(100, 148), (249, 249)]) == 249
  expect suggested([(100, 108), (119, 119)]) == 119
  expect suggested([(100, 102), (110, 118)]) == 114
}
