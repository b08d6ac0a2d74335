.question { border: 1px solid var(--border); border-radius: 10px; background: var(--panel); outline: none }
.question.open { box-shadow: 0 2px 10px #00000014 }

.heading {
  display: grid;
  grid-template-columns: auto minmax(0, 1fr) auto 5rem;
  align-items: center;
  gap: 0.5rem;
  width: 100%;
  padding: 0.5rem 0.6rem;
  text-align: start;
}

.question-title { display: flex; align-items: center; gap: 0.4rem }
.advice { --tone: var(--gray); --tint: color-mix(in srgb, var(--tone) 13%, var(--panel)) }
.heading strong { overflow: hidden; text-overflow: ellipsis; white-space: nowrap }
.full-length { color: var(--muted-foreground); font-variant-numeric: tabular-nums }
.outline { display: flex; gap: 1px; height: 0.5rem; overflow: hidden; border-radius: 3px }
.outline span { background: var(--tone); opacity: 0.7 }

.body { display: grid; grid-template-columns: minmax(0, 1fr); gap: 0.6rem; padding: 0.1rem 0.6rem 0.6rem }
.name { display: flex; align-items: center; gap: 0.6rem }
.name input { flex: 1; min-width: 0 }

h3 {
  margin-bottom: -0.25rem;
  color: var(--muted-foreground);
  font-size: 0.6875rem;
  letter-spacing: 0.06em;
  text-transform: uppercase;
}

.problem { margin: -0.3rem 0.6rem 0.4rem 2.1rem; color: var(--amber); font-size: 0.8125rem }
