section.panel { display: grid; grid-template-columns: minmax(0, 1fr); gap: 0.5rem; padding-block: 0.75rem 0.5rem }
footer { display: flex; align-items: center }
.selected { flex: 1; min-width: 0 }
