.alert { max-width: none }
.question { gap: 1.25rem }
.question form { max-width: none }
.question footer { margin: 0; padding: 0; border: 0 }

.four-prices { display: grid; grid-template-columns: repeat(4, minmax(0, 1fr)); gap: 1rem; margin: 0 }
.four-prices > div { padding-top: 0.6rem; border-top: 4px solid var(--tone) }
.four-prices dt { color: var(--muted-foreground) }
.four-prices dd { margin: 0; font-size: 1.5rem; font-weight: 600; font-variant-numeric: tabular-nums }
.four-prices small.danger { color: var(--destructive) }

@media (max-width: 44rem) {
  .four-prices { grid-template-columns: repeat(2, minmax(0, 1fr)) }
}
