section { --gap: 0.6rem }

/* As a grid, a long list would take twice as long to lay out whenever its times change. */
.transcript { margin: 0; padding: 0; list-style: none }
li { display: grid; grid-template-columns: 3.1rem minmax(0, 1fr); align-items: baseline; margin: 0 }
li + li { margin-top: 0.2rem }
li + .first { margin-top: 0.4rem; padding-top: 0.4rem; border-top: 1px solid var(--border) }
p { overflow-wrap: anywhere }
time, i, del, dt { color: var(--muted-foreground) }
time, small { font-size: 0.75rem; font-variant-numeric: tabular-nums }
small { color: var(--tone); font-weight: 600; white-space: nowrap }
.passed-over, .overrun { grid-column: 2; color: var(--amber); font-weight: 600 }
mark { padding: 0.1em 0.3em; border-radius: 4px; background: var(--tint); color: var(--tone) }

.total, .parts div { display: flex; justify-content: space-between }
.shares { display: flex; height: 0.6rem; overflow: hidden; border-radius: 1rem; background: var(--border) }
.shares span, dt::before { background: var(--tone) }
.parts { display: grid; grid-template-columns: 1fr; gap: 0.1rem; margin: 0; font-size: 0.8125rem }
dt::before { content: ""; display: inline-block; width: 0.6em; height: 0.6em; margin-right: 0.5em; border-radius: 50% }
dd { margin: 0; font-variant-numeric: tabular-nums }
