// The four opinions as curves. The drawing stretches to fit, so its labels are laid over it as
// HTML.
import locale
import ../../share/fairest { PriceRange }
import ../../share/prices { Amount, Opinion, Price, Prices }
import ../../share/study_terms { Currency }
import ./chart_geometry { Axis, curve }
import ./figures { money }

// A finger or a pen that's on the chart, and where it landed in the window.
data Touch { id: Int, x: F64, y: F64, trial_before: Price }

// In pixels. A finger may move this far without being meant to.
const wobble = 10.0

fn Touch.has_gone_sideways(self, event: PointerEvent) -> Bool {
  event.id == @id and (event.client_x - @x).abs() > max(wobble, (event.client_y - @y).abs())
}

pub view Chart(
  panel: List<Prices>,
  fairest: List<PriceRange>,
  axis: Axis,
  currency: Currency,
  trial: Price,
  on.choose: Price,
) {
  var is_dragging = false
  var touch: Touch? = none

  // The axis can end a little past the highest price that there is.
  fn move_trial(cents: Int) { on.choose(Price.of(Amount.units(cents)) else return) }

  fn follow(event: PointerEvent) { move_trial(axis.cents_at(event.x / event.width)) }

  // A touch may be the start of a scroll, so it chooses nothing until it goes sideways or is
  // lifted.
  fn press(event: PointerEvent) {
    @is_dragging = not event.touch and not event.pen
    if @is_dragging {
      @touch = none
      follow(event)
    } else {
      @touch = Touch { id: event.id, x: event.client_x, y: event.client_y, trial_before: trial }
    }
  }

  fn slide(event: PointerEvent) {
    if @touch is some(touch) and touch.has_gone_sideways(event) { @is_dragging = true }
    if @is_dragging { follow(event) }
  }

  fn lift(event: PointerEvent) {
    if @touch?.id == event.id { follow(event) }
    (@is_dragging, @touch) = (false, none)
  }

  // The browser has taken the touch over, as it does to scroll, even if that looked like a drag.
  fn cancel() {
    if @touch is some(touch) { on.choose(touch.trial_before) }
    (@is_dragging, @touch) = (false, none)
  }

  <figure class="chart">
    <Legend/>
    <div
      class="plot"
      on.pointerdown={press(event)}
      on.pointermove={slide(event)}
      on.pointerup={lift(event)}
      on.pointercancel={cancel()}
    >
      <Scales axis={axis} currency={currency}/>
      <Bands fairest={fairest} axis={axis}/>
      <Curves panel={panel} axis={axis}/>
      if trial.units <= axis.end {
        <div class="marker" style.left="{axis.percent_along(trial.units)}%">
          <b>{money(trial.units, currency)}</b>
        </div>
      }

      // This moves the marker for people who use the keys or a screen reader.
      <input
        class="sr-only"
        type="range"
        aria-label="Trial price"
        aria-valuetext={money(trial.units, currency)}
        min="0"
        max={axis.end}
        value={trial.units}
        on.input={move_trial(value)}
      />
    </div>
  </figure>
}

// The curves with no prices on them.
pub view Sketch(panel: List<Prices>, fairest: List<PriceRange>, axis: Axis) {
  <figure class="chart sketch">
    <div class="plot">
      <Bands fairest={fairest} axis={axis}/><Curves panel={panel} axis={axis}/>
    </div>
    <Legend/>
  </figure>
}

view Legend() {
  <figcaption>
    for opinion in Opinion.all {
      <span class="key opinion-{opinion.name}">{opinion.label}</span>
    }
    <span class="key band-key">"Fewest rejections"</span>
  </figcaption>
}

view Scales(axis: Axis, currency: Currency) {
  for percent in [0, 25, 50, 75, 100] {
    <div class="grid-line" style.bottom="{percent}%"><span>"{percent}%"</span></div>
  }
  for cents in axis.ticks() {
    <span class="tick" style.left="{axis.percent_along(cents)}%">
      {locale.money(
        F64(cents) / 100.0,
        currency.code,
        decimals: if axis.step < 100 { 2 } else { 0 },
      )}
    </span>
  }
}

view Bands(fairest: List<PriceRange>, axis: Axis) {
  for range in fairest if range.low <= axis.end key range.low {
    <div
      class="band"
      style.left="{axis.percent_along(range.low).round_to(2)}%"
      style.right="{(100.0 - axis.percent_along(range.high)).round_to(2)}%"
    ></div>
  }
}

view Curves(panel: List<Prices>, axis: Axis) {
  <svg
    viewBox="0 0 {axis.end} {panel.size}"
    preserveAspectRatio="none"
    role="img"
    aria-label="The share of testers who hold each opinion, at each price"
  >
    for opinion in [
      Opinion.bargain,
      Opinion.expensive,
      Opinion.suspicious,
      Opinion.out_of_question,
    ] {
      points = curve(panel, opinion, axis).map(((cents, count)) => "{cents},{count}").join(" ")
      <g class="opinion-{opinion.name}">
        if opinion is :suspicious | :out_of_question {
          <polygon points="0,0 {points} {axis.end},0"/>
        }
        <polyline points={points}/>
      </g>
    }
  </svg>
}
