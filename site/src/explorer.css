.headline h2 { font-family: var(--font-heading); font-size: 1.5rem }
.headline em { display: inline-block; color: var(--success); font-style: normal }

.workbench { display: grid; grid-template-columns: minmax(0, 1fr) 19rem; gap: 2rem }
.lone-trial { max-width: 19rem }

@media (max-width: 64rem) {
  .workbench { grid-template-columns: minmax(0, 1fr); gap: 1.25rem }
}
