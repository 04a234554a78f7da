// The four opinions as curves. The drawing stretches to fit, so its labels are laid over it as
// HTML.
import locale
import ../../share/fairest { PriceRange }
import ../../share/prices { Amount, Opinion, Price, Prices }
import ../../share/study_terms { Currency }
import ./chart_geometry { Axis, curve }
import ./figures { money }

pub view Chart(
  panel: List<Prices>,
  fairest: List<PriceRange>,
  axis: Axis,
  currency: Currency,
  edit trial: Price,
) {
  var is_dragging = false

  // The axis can end a little past the highest price that there is.
  fn move_trial(cents: Int) { @trial = Price.of(Amount.units(cents)) else return }

  fn follow(event: PointerEvent) { move_trial(axis.cents_at(event.x / event.width)) }

  <figure class="chart">
    <Legend/>
    <div
      class="plot"
      on.pointerdown={
        @is_dragging = true
        follow(event)
      }
      on.pointermove={if @is_dragging { follow(event) }}
      on.pointerup={@is_dragging = false}
      on.pointercancel={@is_dragging = false}
    >
      <Scales axis={axis} currency={currency}/>
      <Bands fairest={fairest} axis={axis}/>
      <Curves panel={panel} axis={axis}/>
      if @trial.units <= axis.end {
        <div class="marker" style.left="{axis.percent_along(@trial.units)}%">
          <b>{money(@trial.units, currency)}</b>
        </div>
      }

      // This moves the marker for people who use the keys or a screen reader.
      <input
        class="sr-only"
        type="range"
        aria-label="Trial price"
        aria-valuetext={money(@trial.units, currency)}
        min="0"
        max={axis.end}
        value={@trial.units}
        on.input={move_trial(value)}
      />
    </div>
  </figure>
}

// The curves with no prices on them.
pub view Sketch(panel: List<Prices>, fairest: List<PriceRange>, axis: Axis) {
  <figure class="chart sketch">
    <div class="plot">
      <Bands fairest={fairest} axis={axis}/><Curves panel={panel} axis={axis}/>
    </div>
    <Legend/>
  </figure>
}

view Legend() {
  <figcaption>
    for opinion in Opinion.all {
      <span class="key opinion-{opinion.name}">{opinion.label}</span>
    }
    <span class="key band-key">"Fewest rejections"</span>
  </figcaption>
}

view Scales(axis: Axis, currency: Currency) {
  for percent in [0, 25, 50, 75, 100] {
    <div class="grid-line" style.bottom="{percent}%"><span>"{percent}%"</span></div>
  }
  for cents in axis.ticks() {
    <span class="tick" style.left="{axis.percent_along(cents)}%">
      {locale.money(
        F64(cents) / 100.0,
        currency.code,
        decimals: if axis.step < 100 { 2 } else { 0 },
      )}
    </span>
  }
}

view Bands(fairest: List<PriceRange>, axis: Axis) {
  for range in fairest if range.low <= axis.end key range.low {
    <div
      class="band"
      style.left="{axis.percent_along(range.low).round_to(2)}%"
      style.right="{(100.0 - axis.percent_along(range.high)).round_to(2)}%"
    ></div>
  }
}

view Curves(panel: List<Prices>, axis: Axis) {
  <svg
    viewBox="0 0 {axis.end} {panel.size}"
    preserveAspectRatio="none"
    role="img"
    aria-label="The share of testers who hold each opinion, at each price"
  >
    for opinion in [
      Opinion.bargain,
      Opinion.expensive,
      Opinion.suspicious,
      Opinion.out_of_question,
    ] {
      points = curve(panel, opinion, axis).map(((cents, count)) => "{cents},{count}").join(" ")
      <g class="opinion-{opinion.name}">
        if opinion is :suspicious | :out_of_question {
          <polygon points="0,0 {points} {axis.end},0"/>
        }
        <polyline points={points}/>
      </g>
    }
  </svg>
}
