.findings { display: grid; grid-template-columns: repeat(auto-fill, minmax(min(18rem, 100%), 1fr)); gap: 0.75rem }

.finding { display: flex; gap: 0.9rem; align-items: start; justify-content: start; padding: 1rem; border: 1px solid var(--border); border-radius: calc(var(--radius) * 1.5); background: var(--card); text-align: start; white-space: normal; overflow-wrap: anywhere }
.finding:hover { border-color: var(--ring) }
.finding[aria-pressed=true] { border-color: var(--ring); box-shadow: 0 0 0 1px var(--ring) }
.finding > span { display: grid }
.finding b { font-weight: 600 }
.finding strong { font-size: 1.7rem; line-height: 1.25; font-variant-numeric: tabular-nums }
.finding small { color: var(--muted-foreground) }
.finding .badge { justify-self: start; margin-top: 0.4rem }

/* On a phone the cards scroll sideways, so that the chart is never far below the one that's chosen. */
@media (max-width: 44rem) {
  .findings { display: flex; padding: 1px; overflow-x: auto }
  .finding { flex: 0 0 16.5rem }
}
