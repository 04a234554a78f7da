.scope-picker { align-items: center; gap: 0.5rem 1rem }
.scope-picker label { display: flex; gap: 0.6rem; align-items: center; max-width: 100%; white-space: nowrap }
.scope-picker select { min-width: 0 }
