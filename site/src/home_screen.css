.study-cards { display: grid; grid-template-columns: repeat(auto-fill, minmax(min(19rem, 100%), 1fr)); gap: 1rem; padding: 0; list-style: none }

.study-card { position: relative; display: flex; flex-direction: column; gap: 0.5rem; margin: 0 }
.study-card:hover { border-color: var(--ring) }
.study-card :is(h3, p, li) { margin: 0 }
.study-card .top { display: flex; gap: 0.5rem; align-items: baseline; justify-content: space-between }
.study-card h3 { font-family: var(--font-heading); font-size: 1.45rem }
.study-card ul { display: grid; gap: 0.4rem; margin: 0.25rem 0 auto; padding: 0 0 0.5rem }
.study-card li { display: flex; gap: 0.6rem; align-items: center; overflow-wrap: anywhere }
.study-card progress { width: 100% }

/* The title's link covers the whole card. */
.study-card a { color: inherit; text-decoration: none }
.study-card a::after { content: ""; position: absolute; inset: 0 }
