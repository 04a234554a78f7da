// Where the chart's axis ends and its curves go. A point is a price in cents and a count of
// testers.
import ../../share/prices { Opinion, Prices, curve_height }

// The axis runs from 0 to `end`, with a label at each `step`.
pub data Axis { step: Int, end: Int }

const most_steps = 6

// One tester who names a wild price would squeeze everyone else into a corner, so the axis leaves
// out prices over four times the usual highest one. It always reaches `must_show`.
pub fn axis_for(panel: [Prices], must_show: Int) -> Axis {
  claim result.end > max(must_show, 0) and result.step > 0

  highest = panel.map(prices => prices.out_of_question.units).sorted()
  median = highest.get((highest.size - 1) / 2) else 0
  reach = max(highest.last_where(cents => cents <= 4 * median) else 0, must_show) + 1
  step = round_step(reach.ceil_div(most_steps))
  Axis { step, end: reach.ceil_div(step) * step }
}

// The first of 1, 2, 5, 10, 20, 50 and so on that isn't less than `least`.
fn round_step(least: Int) -> Int {
  var power = 1
  while 5 * power < least { power *= 10 }
  if power >= least { power } else if 2 * power >= least { 2 * power } else { 5 * power }
}

pub fn Axis.ticks(self) -> List<Int> { List.filled_by(@end / @step + 1, i => i * @step) }

pub fn Axis.percent_along(self, cents: Int) -> F64 { 100.0 * F64(min(cents, @end)) / F64(@end) }

// A pointer can't pick out one cent, so this gives a fairly round price.
pub fn Axis.cents_at(self, fraction: F64) -> Int {
  notch = max(1, @step / 50)
  (fraction * F64(@end / notch)).round().to_int_clamped(0, @end / notch) * notch
}

// The corners of a curve. It isn't smoothed, so its height at every cent is a true count.
pub fn curve(panel: [Prices], opinion: Opinion, axis: Axis) -> List<(Int, Int)> {
  claim every point in result {
    point.0 <= axis.end and point.1 == curve_height(panel, opinion, point.0)
  }

  // It's drawn from left to right, across the whole axis.
  claim every i in 1..result.size { result[i - 1].0 <= result[i].0 }
  claim if axis.end >= 0 { has_corner(result, 0) and has_corner(result, axis.end) }

  // There's a corner on both sides of each step, so the straight lines between them are true too.
  claim every cents in 0..axis.end {
    if curve_height(panel, opinion, cents) != curve_height(panel, opinion, cents + 1) {
      has_corner(result, cents) and has_corner(result, cents + 1)
    }
  }

  var corners = Set.of([0, axis.end])
  for at, prices in panel {
    invariant corners.has(0) and corners.has(axis.end)
    invariant every cents in 0..axis.end {
      if curve_height(panel[..at], opinion, cents)
          != curve_height(panel[..at], opinion, cents + 1) {
        corners.has(cents) and corners.has(cents + 1)
      }
    }

    named = prices.cents_for(opinion)
    _ = corners.add(named)
    _ = corners.add(if opinion is :suspicious | :bargain { named + 1 } else { named - 1 })
  }

  var points = List<(Int, Int)>()
  for cents in corners {
    invariant every done in 0..=axis.end {
      if corners.has(done) and not _rest.has(done) { has_corner(points, done) }
    }

    if cents <= axis.end { points.push((cents, curve_height(panel, opinion, cents))) }
  }

  points.sort()
  prove every cents in 0..=axis.end {
    if corners.has(cents) { has_corner(points, cents) }
  }

  points
}

spec fn has_corner(points: [(Int, Int)], cents: Int) -> Bool {
  any point in points { point.0 == cents }
}
