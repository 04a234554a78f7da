import ../../share/prices { prices_of }

test "the axis ends at a round price, past all but the wild ones" {
  usual = [prices_of(1, 2, 5, 8), prices_of(1, 2, 5, 10)]
  expect axis_for(usual, 499) == Axis { step: 200, end: 1_200 }
  expect axis_for([usual[0], prices_of(1, 2, 5, 9_999), usual[1]], 499).end == 1_200
  expect axis_for(usual, 2_999) == Axis { step: 500, end: 3_000 }
  expect axis_for([prices_of(0, 0.01, 0.02, 0.03)], 1).ticks() == [0, 1, 2, 3, 4]
}

test "a curve that runs off the axis keeps its height to the edge" {
  panel = [prices_of(1, 2, 5, 8), prices_of(20, 30, 40, 50)]
  expect curve(panel, :suspicious, Axis { step: 200, end: 1_000 })
    == [(0, 2), (100, 2), (101, 1), (1_000, 1)]
}
