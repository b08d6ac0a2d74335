.app { display: grid; grid-template: "top" "main" "menu" / minmax(0, 1fr) }

header {
  display: flex;
  grid-area: top;
  flex-wrap: wrap;
  align-items: center;
  gap: 0.25rem 0.75rem;
  padding: 0.5rem 1rem;
  border-bottom: 1px solid var(--border);
  background: var(--panel);
}

h1 { font-size: 1.0625rem }
header p { color: var(--muted-foreground) }
.logo { display: grid; place-items: center; width: 2rem; height: 2rem; border-radius: 9px; background: #1f6f54; color: #fff }

main, .preview { display: grid; grid-template-columns: minmax(0, 1fr); align-content: start; gap: 0.75rem }
main { position: relative; grid-area: main; grid-auto-rows: max-content; padding: 0.75rem 1rem 1rem }
.preview { margin: 0; padding: 0 }

.report { display: flex; flex-wrap: wrap; align-items: start; gap: 0.75rem }
.report > div { display: grid; gap: 0.75rem; min-width: 0 }
.handset { flex: 1 1 12.5rem }
.caller-side { flex: 20 1 15rem }
.system-side { flex: 24 1 22rem }

aside {
  position: relative;
  display: grid;
  grid-area: menu;
  grid-template-columns: minmax(0, 1fr);
  align-content: start;
  gap: 0.4rem;
  padding: 0.75rem 1rem 1rem;
}

/* On a wide screen, the menu and the preview sit side by side, and each scrolls by itself. */
@media screen and (min-width: 60rem) {
  .app {
    grid-template: "top top" auto "menu main" minmax(0, 1fr) / 25rem minmax(0, 1fr);
    height: 100dvh;
  }

  aside, main { overflow-y: auto; scrollbar-width: thin }
  aside { padding-right: 0.75rem; border-right: 1px solid var(--border) }
}

/* On a phone the header is kept short, so that the first screen reaches the caller's presses. */
@media (max-width: 30rem) {
  header { padding-inline: 0.5rem }
  header p { display: none }
  header :global(button.primary) { padding-inline: 0.5rem }
}
