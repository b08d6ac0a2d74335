.playhead {
  position: absolute;
  z-index: 1;
  inset: 0 auto 26px -1px;
  width: 2px;
  background: var(--foreground);
  pointer-events: none;
}

.playhead::before {
  content: "";
  position: absolute;
  left: -5px;
  border: 6px solid transparent;
  border-top-color: var(--foreground);
}
