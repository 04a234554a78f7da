.pitch { display: flex; flex: 1; flex-wrap: wrap; gap: 1rem; align-items: start; min-width: 0 }
.pitch > div { flex: 1 1 12rem }
.pitch img { display: block; max-width: min(20rem, 100%); max-height: 11rem; border-radius: var(--radius) }
.pitch h3 { margin: 0; font-size: 1.2rem }
.pitch p { max-width: 44rem; margin: 0.4rem 0 0; white-space: pre-line }

.kind-tile { display: grid; flex: none; place-items: center; width: 2.75rem; height: 2.75rem; border-radius: var(--radius) }
.kind-tile :global(svg) { width: 1.35rem; height: 1.35rem }
.kind-chapter { background: var(--tint-1); color: var(--ink-1) }
.kind-costumes { background: var(--tint-2); color: var(--ink-2) }
.kind-character { background: var(--tint-3); color: var(--ink-3) }
.kind-pass { background: var(--tint-4); color: var(--ink-4) }
.kind-bundle { background: var(--tint-5); color: var(--ink-5) }
.kind-other { background: var(--tint-6); color: var(--ink-6) }
