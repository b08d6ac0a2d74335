.ledger { --gap: 0.6rem }
.ledger :global(:is(tr, td, th)) { background: var(--panel) }
.ledger :global(:is(td, th)) { padding-inline: 0.4rem }
.ledger :global(td) { padding-block: 0.4rem; vertical-align: baseline }

.route { display: flex; flex-wrap: wrap; gap: 0.2rem 0.5rem; margin: 0; padding: 0; list-style: none }
.route li { margin: 0; overflow-wrap: anywhere }
.route li + li::before { content: "→"; margin-right: 0.5rem; color: var(--muted-foreground) }

.result { overflow-wrap: anywhere; white-space: normal }

.symbol {
  display: inline-grid;
  place-items: center;
  width: 1.6rem;
  height: 1.6rem;
  border-radius: 6px;
  background: var(--tone);
  color: var(--panel);
  font-weight: 700;
}

/* On a phone each row is a card, where the result needs a line of its own. */
.ledger :global(td:last-child) { grid-column: 1 / -1; flex-basis: 100% }
