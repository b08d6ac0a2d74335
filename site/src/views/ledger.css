.ledger { --gap: 0.6rem }
.ledger :global(:is(td, th)) { padding-inline: 0.4rem; vertical-align: baseline }

.route { display: flex; flex-wrap: wrap; gap: 0.2rem 0.5rem; margin: 0; padding: 0; list-style: none }
.route li { margin: 0; overflow-wrap: anywhere }
.route li + li::before { content: "→"; margin-right: 0.5rem; color: var(--muted-foreground) }

.result { min-width: 9rem; white-space: normal }

.symbol {
  display: inline-grid;
  place-items: center;
  width: 1.6rem;
  height: 1.6rem;
  border-radius: 6px;
  background: var(--tone);
  color: var(--panel);
  font-weight: 700;
}
