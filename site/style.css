@import "stet/look";

@palette { color: #1f6f54; gray: warm }

/* Styles that only one file's views need are beside that file. */

:root {
  --font-size: 0.875rem;
  --radius: 8px;
  --paper: light-dark(#f5f2ea, #151513);
  --panel: light-dark(#fffefb, #1f1f1c);
  --green: light-dark(#1a7044, #6fd39b);
  --violet: light-dark(#6a45b8, #bba2f5);
  --blue: light-dark(#285f96, #8fbdee);
  --amber: light-dark(#8a5500, #f2bb55);
  --red: light-dark(#b92d20, #ff9184);
  --gray: light-dark(#68645b, #aaa69c);
}

html, body { background: var(--paper) }

/* Each kind of block, rule, press and verdict has one tone, wherever it's shown. */
.kind-phrase { --tone: var(--blue) }
.kind-warning, .mark-too_soon, .verdict-nothing { --tone: var(--amber) }
.kind-window, .rule-counted, .mark-used, .verdict-right { --tone: var(--green) }
.kind-silence, .rule-ignored, .mark-ignored, .verdict-unjudged { --tone: var(--gray) }
.mark-crossed, .verdict-wrong, .out-of-time { --tone: var(--red) }
.rule-remembered, .mark-not_made { --tone: var(--violet) }

[class*="kind-"], [class*="rule-"], [class*="mark-"], [class*="verdict-"] {
  --tint: color-mix(in srgb, var(--tone) 13%, var(--panel));
  --edge: color-mix(in srgb, var(--tone) 45%, var(--panel));
}

.kind-warning { --tint: light-dark(#fdeab4, #453413) }

.tag {
  display: inline-flex;
  align-items: center;
  gap: 0.3em;
  padding: 0.1em 0.6em;
  border-radius: 1em;
  background: var(--tint);
  color: var(--tone);
  font-size: 0.75rem;
  font-weight: 600;
  white-space: nowrap;
}

.panel {
  min-width: 0;
  padding: 1rem;
  border: 1px solid var(--border);
  border-radius: 12px;
  background: var(--panel);
}

h1, h2, h3, p { margin: 0 }
h2 { font-size: 1rem }

/* The tabs are drawn as cards, so that they also serve to compare the callers. */
.caller-tabs[role="tablist"] {
  display: grid;
  grid-template-columns: repeat(auto-fill, minmax(min(12.5rem, 45%), 1fr));
  gap: 0.5rem;
  grid-auto-rows: max-content;
  /* Part of the third row shows that there are more. */
  max-height: 150px;
  overflow: hidden auto;
  margin: -8px -2px -2px;
  padding: 8px 2px 2px;
  scrollbar-width: thin;
  border: 0;
  box-shadow: none;
}

.caller-tabs [role="tab"] {
  position: relative;
  display: block;
  height: auto;
  margin: 0;
  padding: 0.3rem 0.6rem 0.35rem;
  border: 1px solid var(--border);
  border-radius: 12px;
  color: var(--foreground);
  text-align: start;
}

.caller-tabs [role="tab"][aria-selected="true"] {
  border-color: var(--green);
  background: var(--panel);
  box-shadow: 0 0 0 1px var(--green);
}
