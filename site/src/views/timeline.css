.timeline { display: grid; grid-template-columns: auto minmax(0, 1fr); font-size: 0.75rem }

/* wires.stet draws across these rows, and has their heights too. */
.lanes { position: relative; display: grid; grid-template-rows: 26px 28px 56px 26px 52px 30px 54px 24px }
.lane { position: relative }

.names > span {
  display: grid;
  align-content: center;
  padding-right: 0.75rem;
  font-weight: 600;
  line-height: 1.2;
}

.names small { color: var(--muted-foreground); font-size: inherit; font-weight: 400 }
.scroller { overflow-x: auto; padding-bottom: 4px; scrollbar-width: thin; user-select: none }

.scroller > .lanes {
  min-width: 100%;
  background: linear-gradient(90deg, light-dark(#0000000d, #ffffff12) 1px, #0000 0) 0 0 / var(--second);
}

.ruler { cursor: pointer }

.ruler span {
  position: absolute;
  inset-block: 2px 6px;
  padding-left: 4px;
  border-left: 1px solid var(--gray);
  color: var(--muted-foreground);
}

.turn, .clip, .rule { position: absolute; inset-block: 0; overflow: hidden; white-space: nowrap }
.words { display: block; overflow: hidden; padding: 0 6px; text-overflow: ellipsis }

.turn {
  bottom: 3px;
  border-radius: 6px;
  outline: 1px solid var(--panel);
  outline-offset: -1px;
  background: light-dark(#2c3a34, #39443f);
  color: #fff;
  line-height: 25px;
}

.turn b { color: #ffe29a }

.clip {
  border-radius: 6px;
  background: var(--tint);
  box-shadow: inset 0 0 0 1px var(--edge);
  color: var(--tone);
  line-height: 30px;
}

/* A clip that was cut short has a torn end. */
.clip.cut {
  border-radius: 6px 0 0 6px;
  mask: conic-gradient(from -135deg at right, #0000, #000 1deg 89deg, #0000 90deg) 50% / 100% 8px;
}

.played .words { max-height: 45px; margin-top: 5px; line-height: 15px; white-space: normal }
.kind-silence .words { visibility: hidden }
.kind-silence { background: repeating-linear-gradient(135deg, var(--tint) 0 4px, var(--panel) 4px 8px) }

.rule {
  top: 2px;
  border-bottom: 5px solid var(--tone);
  color: var(--tone);
  font-size: 0.6875rem;
  font-weight: 600;
  line-height: 18px;
}

.rule .words { padding: 0; letter-spacing: -0.02em }
.rule.rule-ignored { border-color: var(--edge); font-weight: 400 }

.played .clip { cursor: pointer }
.played .clip:hover { box-shadow: inset 0 0 0 1px var(--tone) }
.played .clip.chosen { box-shadow: inset 0 0 0 2px var(--tone) }

.grip {
  position: absolute;
  z-index: 1;
  inset-block: 0;
  width: 10px;
  margin-left: -5px;
  background: linear-gradient(var(--edge) 0 0) 0 50% / 2px 16px no-repeat;
  cursor: ew-resize;
  touch-action: none;
}

.played .grip:hover { --edge: var(--tone) }

.limit-frame { position: absolute; inset: 0; overflow: clip; pointer-events: none }
.limit { position: absolute; inset-block: 0 24px; margin-left: -1px; border-left: 2px dashed var(--tone) }

.limit span {
  position: absolute;
  top: 2px;
  left: -2px;
  padding: 0 6px;
  border-radius: 0 6px 6px 0;
  background: var(--tone);
  color: var(--panel);
  font-weight: 600;
  white-space: nowrap;
}

.limit .before { right: 0; left: auto; border-radius: 6px 0 0 6px }

@media (max-width: 30rem) {
  .timeline { margin-inline: -0.5rem }
  .names { width: 3.1rem; font-size: 0.6875rem }
  .names > span { padding-right: 0; line-height: 1 }
}
