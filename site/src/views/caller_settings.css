.settings { display: flex; flex-wrap: wrap; align-items: center; gap: 0.5rem 1rem }
input { flex: 1 1 8rem; width: 8rem; font-weight: 600 }
.goal { display: flex; flex: 1 1 11rem; align-items: center; gap: 0.4rem; font-weight: 500 }
.goal :global(select) { flex: 1; width: 0 }
.delay { flex: 2 1 15rem }

/* On a phone, the menu goes beside the name and not on a row of its own. */
@media (max-width: 30rem) {
  .goal, .delay { order: 1 }
}
