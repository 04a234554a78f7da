.headline h2 { font-family: var(--font-heading); font-size: 1.5rem }
.headline em { color: var(--success); font-style: normal }
