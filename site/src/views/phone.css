.phone {
  display: grid;
  grid-template-columns: minmax(0, 1fr);
  gap: 0.35rem;
  padding: 0.75rem 0.75rem 0.5rem;
  border-radius: 20px;
  background: linear-gradient(#2f3f38, #1c2622);
  box-shadow: inset 0 1px #ffffff26, 0 3px 10px #0000002b;
  color: #f2f5ef;
}

.screen {
  height: 4.75rem;
  overflow-y: auto;
  padding: 0.3rem 0.55rem;
  border-radius: 10px;
  background: #cddcb2;
  box-shadow: inset 0 1px 4px #00000059;
  color: #1b2a14;
  font-size: 0.8125rem;
  line-height: 1.25;
}

.clock { display: block; color: inherit; font-size: 0.6875rem; font-variant-numeric: tabular-nums; text-align: end }
.caption { overflow-wrap: anywhere }
.caption b { background: #1b2a14; color: #dcebc0; font-weight: inherit }

.transport { display: flex; gap: 0.25rem }
.transport .ghost { background: none; color: inherit }
.play { flex: 1; border-radius: 2rem; background: #7fe0a8; color: #0d2a19; font-weight: 700 }
.play:hover { background: #9aeebd }

.keypad { display: grid; grid-template-columns: repeat(3, 1fr); gap: 0.25rem }

.keypad button {
  min-height: 1.75rem;
  padding: 0;
  border-radius: 9px;
  background: #ffffff1c;
  color: inherit;
  font-size: 1rem;
  font-weight: 600;
  touch-action: manipulation;
}

.keypad button:hover { background: #ffffff33 }
.keypad button:active { background: #7fe0a8; color: #0d2a19 }

@media (pointer: coarse) {
  .keypad button { min-height: 2.6rem }
}
