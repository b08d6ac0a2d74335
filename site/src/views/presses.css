.track { position: relative; outline: none }

.ground {
  position: absolute;
  inset: 7px 0 3px;
  /* Dashes would take a second to paint along a call of hours, each time its length changed. */
  border: 1px solid var(--border);
  border-radius: 8px;
  background: light-dark(#00000006, #ffffff08);
  cursor: copy;
}

.ground:hover { border-color: var(--gray) }

/* This hangs from where the caller hears the selected press's cue, and runs along to its key. */
.wait {
  position: absolute;
  z-index: 1;
  top: -30px;
  height: 59px;
  border: solid var(--foreground);
  border-width: 0 0 2px 2px;
  border-bottom-left-radius: 6px;
  pointer-events: none;
}

.wait::before {
  content: "";
  position: absolute;
  top: -4px;
  left: -5px;
  width: 8px;
  height: 8px;
  border-radius: 50%;
  background: var(--foreground);
}

.track .press {
  position: absolute;
  z-index: 2;
  top: 12px;
  display: grid;
  place-items: center;
  width: 26px;
  height: 33px;
  min-height: 0;
  padding: 0;
  border: 1px solid var(--panel);
  border-radius: 8px;
  background: var(--tone);
  box-shadow: inset 0 -3px #0000002e;
  color: var(--panel);
  font-size: 0.9375rem;
  font-weight: 700;
  cursor: grab;
  touch-action: none;
  translate: -50%;
}

.track .press[aria-pressed="true"] { z-index: 3; outline: 2px solid var(--foreground) }

/* A finger on a key's round corner or its outline has to get the key, and not the track behind. */
.track .press::before { content: ""; position: absolute; inset: -1px }
.track .press[aria-pressed="true"]::before { inset: -3px }

.flag {
  position: absolute;
  top: -7px;
  right: -10px;
  display: grid;
  padding: 2px;
  border: 1px solid;
  border-radius: 50%;
  background: var(--panel);
  color: var(--tone);
  font-size: 0.625rem;
}

.fields { display: flex; flex-wrap: wrap; align-items: center; gap: 0.4rem 0.75rem }
.fields label { display: flex; align-items: center; gap: 0.4rem }
.time { width: min(15rem, 58vw) }
