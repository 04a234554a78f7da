.chart { --band: light-dark(#17875c22, #55cf9c26); margin: 0; direction: ltr; font-size: 0.8rem }

figcaption { display: flex; flex-wrap: wrap; gap: 0.3rem 1.1rem }
.key { display: inline-flex; gap: 0.45rem; align-items: center }
.key::before { content: ""; width: 1.2rem; border-top: 3px solid var(--tone) }
.key:is(.opinion-bargain, .opinion-expensive)::before { border-top: 2px dashed var(--tone) }
.band-key::before { height: 0.85rem; border: 0; border-inline: 1px solid var(--success-mark); background: var(--band) }

.plot { position: relative; height: clamp(13rem, 28vw, 20rem); margin: 2.5rem 1rem 2rem 2.6rem; color: var(--muted-foreground); cursor: ew-resize; touch-action: pan-y; user-select: none }
.grid-line { position: absolute; inset-inline: 0; border-top: 1px solid var(--border) }
.grid-line span { position: absolute; right: calc(100% + 0.5rem); translate: 0 -50% }
.tick { position: absolute; top: calc(100% + 0.6rem); translate: -50% 0; white-space: nowrap }
.band { position: absolute; inset-block: 0; border-inline: 1px solid var(--success-mark); background: var(--band) }

/* The points count testers upward, and SVG counts downward. */
svg { position: absolute; inset: 0; width: 100%; height: 100%; overflow: visible; scale: 1 -1 }
polygon { fill: var(--tone); opacity: 0.1 }
polyline { fill: none; stroke: var(--tone); stroke-width: 3; stroke-linejoin: round; vector-effect: non-scaling-stroke }
:is(.opinion-bargain, .opinion-expensive) polyline { stroke-width: 2; stroke-dasharray: 5 3 }

.marker { position: absolute; inset-block: -0.4rem 0; border-left: 2px solid var(--foreground); translate: -1px 0 }
.marker b { position: absolute; bottom: 100%; padding: 0.15rem 0.55rem; border-radius: 1rem; background: var(--foreground); color: var(--background); translate: -50% 0; white-space: nowrap }
.marker b::before { content: "‹ " }
.marker b::after { content: " ›" }
.plot:has(input:focus-visible) .marker b { outline: 2px solid var(--ring); outline-offset: 2px }

.sketch .plot { height: 15rem; margin: 0 0 1.25rem; cursor: auto }
.sketch figcaption { column-gap: 0.75rem }

/* A phone has room for four prices, so where there are more it shows every other one. */
@media (max-width: 44rem) {
  .plot:has(.tick:nth-of-type(5)) .tick:nth-of-type(even) { display: none }
}
