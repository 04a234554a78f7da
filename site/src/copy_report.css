.copy-report { display: flex; gap: 0.75rem; align-items: baseline; max-width: none }
.copy-report > div { flex: 1; min-width: 0 }
.copy-report > button { align-self: start }

/* This can have 500 lines. */
.copy-report ul { max-height: 10rem; margin-block: 0.5rem 0; overflow-y: auto; overflow-wrap: anywhere }
