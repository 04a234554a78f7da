import ../../share/prices { Amount, prices_of }

test "the axis ends at a round price, past all but the wild ones" {
  usual = [prices_of(1, 2, 5, 8), prices_of(1, 2, 5, 10)]
  expect axis_for(usual, 499) == Axis { step: 200, end: 1_200 }
  expect axis_for([usual[0], prices_of(1, 2, 5, 9_999), usual[1]], 499).end == 1_200
  expect axis_for([usual[0], prices_of(1, 2, 5, 40), usual[1]], 499).end == 5_000
  expect axis_for([usual[0], prices_of(1, 2, 5, 40.01), usual[1]], 499).end == 1_200
  expect axis_for(usual, 2_999) == Axis { step: 500, end: 3_000 }
  expect axis_for([prices_of(0, 0.01, 0.02, 0.03)], 1).ticks() == [0, 1, 2, 3, 4]
}

test "a curve that runs off the axis keeps its height to the edge" {
  panel = [prices_of(1, 2, 5, 8), prices_of(20, 30, 40, 50)]
  expect curve(panel, :suspicious, Axis { step: 200, end: 1_000 })
    == [(0, 2), (100, 2), (101, 1), (1_000, 1)]
}

// With gaps this small, testers often name the same prices, and the axis often ends at one.
type Gap = Int where 1 <= it <= 4
type End = Int where 1 <= it <= 18

fn prices_apart(gaps: [Gap; 4]) -> Prices {
  named = List.filled_by(4, i => Amount.units(gaps[..i + 1].sum(gap => gap) - 1))
  prices_of(named[0], named[1], named[2], named[3])
}

// How high the line is at each cent. It may only slope between two cents that are side by side.
fn heights_along(points: [(Int, Int)]) -> List<Int> {
  expect points[0].0 == 0
  var heights: List<Int> = [points[0].1]
  for i in 1..points.size {
    ((from, left), (to, right)) = (points[i - 1], points[i])
    expect to == from + 1 or (to > from and left == right)
    heights.grow_by(to - from, right)
  }

  heights
}

test "at every cent, each line is as high as a plain count" (testers: List<[Gap; 4]>, end: End) {
  panel = testers.map(prices_apart)
  drawn = Opinion.all.map(opinion => heights_along(curve(panel, opinion, Axis { step: 1, end })))
  expect drawn == [
    List.filled_by(end + 1, cents => panel.count(it => cents <= it.suspicious.units)),
    List.filled_by(end + 1, cents => panel.count(it => cents <= it.bargain.units)),
    List.filled_by(end + 1, cents => panel.count(it => cents >= it.expensive.units)),
    List.filled_by(end + 1, cents => panel.count(it => cents >= it.out_of_question.units)),
  ]
}
