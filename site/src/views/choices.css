.choices { display: grid; gap: 0.25rem }
.choices > button { justify-self: start }

.choice, .otherwise {
  display: grid;
  grid-template-columns: 3.1rem minmax(0, 2fr) auto minmax(0, 3.4fr) 1.6rem;
  align-items: center;
  gap: 0.2rem;
}

.otherwise > span { grid-column: span 2 }
.choices :global(:is(input, select)) { width: 100%; min-width: 0; padding-left: 0.45rem }
.choices :global(select) { padding-right: 1.5rem; text-overflow: ellipsis }
