.seconds { display: grid; grid-template-columns: auto minmax(3rem, 1fr) 3.9rem auto; align-items: center; gap: 0 0.4rem }
.name { font-weight: 500 }
input { width: 100%; min-width: 0 }
.typed { padding-inline: 0.4rem; font-variant-numeric: tabular-nums; text-align: end }
small { grid-column: 1 / -1 }
