.model {
  position: relative;
  flex: 1;
  min-height: 0;
  background: radial-gradient(closest-side, #2b2620, transparent);
}

canvas {
  position: absolute;
  width: 100%;
  height: 100%;
  cursor: grab;
  touch-action: none;
}

canvas:active { cursor: grabbing }

button { position: absolute; right: 0; bottom: 0.4rem; color: var(--muted-foreground) }
