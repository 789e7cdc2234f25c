/* A finger marks by tapping or sliding sideways, and can still scroll the page. */
canvas {
  display: block;
  width: 100%;
  aspect-ratio: 1;
  cursor: pointer;
  touch-action: pan-y pinch-zoom;
  user-select: none;
  -webkit-tap-highlight-color: transparent;
}

/* This is its card's margin, with room for the title and the reading. */
@media (width < 62rem) {
  canvas { scroll-margin: calc(var(--model-cover, 0px) + 1.75rem) 0 calc(var(--tools-cover) + 2rem) }
}
