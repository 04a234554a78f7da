.trial-field { font-weight: 600 }
.trial-field .input { height: auto }
.trial-field input { min-width: 0; height: 3rem; font-size: 1.6rem; font-weight: 600 }
.trial-field input:invalid { color: var(--destructive); text-decoration: underline wavy 1px }

.groups { display: grid; flex: 1; grid-auto-rows: 1fr; gap: 0.6rem; margin: 0; padding: 0; list-style: none }
.groups li { display: grid; grid-template-columns: 1fr auto auto; gap: 0.35rem 0.6rem; align-content: start; align-items: baseline; margin: 0; padding: 0.7rem 0.9rem; border-radius: var(--radius); background: color-mix(in srgb, var(--tone) 10%, transparent) }
.groups li > span { font-weight: 600 }
.groups strong { color: var(--tone); font-size: 1.5rem; font-variant-numeric: tabular-nums }

.dots { display: flex; flex-wrap: wrap; grid-column: 1 / -1; gap: 0.3em; min-height: 1em; font-size: 0.9rem }
.crowded .dots { font-size: 0.4rem }
.dots i { width: 1em; height: 1em; border-radius: 50%; background: var(--tone) }
.dots .mine { outline: 2px solid var(--foreground); outline-offset: 1px }

.store-prices { display: grid; grid-template-columns: repeat(6, 1fr); gap: 0.5rem }
.store-prices button { display: grid; gap: 0; height: auto; padding: 0.45rem 0.25rem }
.store-prices small { font-weight: 400 }
.store-prices [aria-pressed=true] { background: var(--primary); color: var(--primary-foreground) }
.store-prices [aria-pressed=true] small { color: inherit }

@media (max-width: 44rem) {
  .store-prices, .groups { grid-template-columns: repeat(3, minmax(0, 1fr)) }
  .groups li { grid-template-columns: 1fr; gap: 0.15rem; padding: 0.6rem 0.5rem }
  .groups li > span, .dots { font-size: 0.75rem }
}
