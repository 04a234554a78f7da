.welcome { display: grid; gap: 2rem 4rem; align-content: center; min-height: 100dvh; padding: 2rem max(1rem, 50% - 34rem); background: linear-gradient(var(--selected), var(--background)) }
.welcome h1 { font-size: clamp(2.2rem, 6vw, 3.4rem) }
.welcome hgroup p { font-size: 1.15rem }

@media (min-width: 60rem) {
  .welcome { grid-template-columns: minmax(0, 1fr) 23rem }
  .door { grid-area: 1 / 2 / span 2; align-self: center }
}
