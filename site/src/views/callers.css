.heading { display: flex; justify-content: space-between; gap: 0.5rem }
.heading strong { overflow: hidden; text-overflow: ellipsis }
.call-time { color: var(--muted-foreground); font-variant-numeric: tabular-nums }
.tags { display: flex; flex-wrap: wrap; gap: 0.25rem; margin-top: 0.3rem }
