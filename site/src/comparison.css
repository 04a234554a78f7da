.comparison b { color: var(--tone); font-weight: 600; overflow-wrap: anywhere }
.comparison :global(td.wrap) { min-width: 7.5rem }
.comparison :global(th) { white-space: normal }
.range { display: inline-block; white-space: nowrap }

/* On a phone each row is a card, with the three groups side by side under its other figures. */
@media (max-width: 40rem) {
  .comparison :global(tbody tr) { display: grid; grid-template-columns: 1fr 1.4fr 1.1fr; gap: 0.4rem 0.5rem; align-items: start }
  .comparison :global(tbody tr::before), .comparison :global(tbody tr::after) { display: none }
  .comparison :global(tbody td) { min-width: 0; margin: 0; padding: 0; text-indent: 0 }
  .comparison :global(tbody td::before) { display: block; position: static; float: none; width: auto; margin: 0 }
  .comparison :global(tbody td:first-child) { grid-column: 1 / -1 }
  .range { white-space: normal }
}
