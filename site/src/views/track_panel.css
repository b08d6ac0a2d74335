section.panel { display: grid; grid-template-columns: minmax(0, 1fr); gap: 0.5rem; padding-block: 0.75rem 0.5rem }
footer { display: flex; align-items: start }
.selected { display: flex; flex: 1; flex-wrap: wrap; align-items: center; gap: 0.25rem 0.5rem; min-width: 0; min-height: 2rem }
.selected p { flex: 1 1 22rem; font-size: 0.8125rem }
.cueing { display: flex; flex-wrap: wrap; align-items: center; gap: 0.4rem 0.75rem; min-height: 2rem; margin-top: -0.25rem }
.cueing button { margin-inline-start: auto }
