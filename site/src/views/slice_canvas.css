/* A finger marks by tapping or sliding sideways, and can still scroll the page. */
canvas {
  display: block;
  width: 100%;
  aspect-ratio: 1;
  cursor: pointer;
  touch-action: pan-y pinch-zoom;
  user-select: none;
  -webkit-tap-highlight-color: transparent;
}
