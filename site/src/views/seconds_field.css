.seconds { position: relative; display: grid; grid-template-columns: auto minmax(3rem, 1fr) 3.9rem auto; align-items: center; gap: 0 0.4rem }
.name { font-weight: 500 }
input { width: 100%; min-width: 0 }
.typed { padding-inline: 0.4rem; font-variant-numeric: tabular-nums; text-align: end }
.off :global([type="range"]) { filter: grayscale(1) }

/* It floats, so that nothing moves under the pointer when a click elsewhere makes it go. */
small {
  position: absolute;
  z-index: 5;
  inset: calc(100% + 2px) 0 auto auto;
  padding: 0.15rem 0.5rem;
  border: 1px solid;
  border-radius: 6px;
  background: var(--panel);
  pointer-events: none;
}
