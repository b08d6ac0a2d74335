.heading { display: flex; justify-content: space-between; gap: 0.5rem }
.heading strong { overflow: hidden; text-overflow: ellipsis }
.call-time { color: var(--muted-foreground); font-variant-numeric: tabular-nums }

/* These never wrap, or the timeline would jump whenever a dragged press got a flag. */
.tags { display: flex; gap: 0.25rem; margin-top: 0.3rem }
.tags .tag { flex: none; padding-inline: 0.45em }
.tags .tag:first-child { display: block; flex: 0 1 auto; overflow: hidden; text-overflow: ellipsis }

/* The row has no room for this beside a verdict, so it sits on the tab's edge, over the call time. */
.tags .out-of-time {
  position: absolute;
  inset: -8px 0.5rem auto auto;
  padding-block: 0;
  background: var(--tone);
  color: var(--panel);
  line-height: 15px;
}

/* Where there's no room for its words, a count has just its icon. */
.tags:has(.mark-crossed):has(.mark-not_made) .noun { font-size: 0 }

@media (max-width: 30rem) {
  .noun { font-size: 0 }
}
