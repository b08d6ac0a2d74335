.blocks { display: grid; gap: 0.3rem; min-height: 0; margin: 0; padding: 0 }
.blocks > :global(li) { align-items: start; gap: 0; margin: 0; padding: 0; border: 0; background: none }

.block { flex: 1; min-width: 0; border: 1px solid var(--edge); border-radius: 8px; background: var(--panel) }

.summary {
  display: grid;
  grid-template-columns: minmax(0, 1fr) auto;
  gap: 0 0.5rem;
  width: 100%;
  padding: 0.35rem 0.6rem;
  border-radius: 7px;
  background: var(--tint);
  line-height: 1.3;
  text-align: start;
  white-space: normal;
}

.block-title { grid-row: span 2; overflow-wrap: anywhere }
.length, .block-rule { font-size: 0.75rem; font-variant-numeric: tabular-nums; text-align: end }
.block-rule { color: var(--tone); font-weight: 600 }

.form { display: grid; grid-template-columns: minmax(0, 1fr); gap: 0.5rem; padding: 0.6rem }
textarea { min-height: 2.2rem }
.picker { display: flex; flex-wrap: wrap; align-items: center; justify-content: space-between; gap: 0.25rem; font-weight: 500 }
.picker button { padding-inline: 0.4rem; font-size: 0.75rem }

.adders { display: flex; flex-wrap: wrap; gap: 0.25rem }
.adders button { flex: auto; gap: 0.15rem; padding-inline: 0.3rem; border: 1px dashed var(--edge); box-shadow: none; color: var(--tone) }
