/* The two groups of buttons share a row where there's room, as on a sideways phone. */
.tools { position: relative; display: flex; flex-wrap: wrap; gap: 0.4rem 0.75rem }

/* This has room for its longest text, so that the model above it keeps its size. */
.message { display: grid; align-content: center; width: 100%; min-height: 4.3rem }
.message p { margin: 0; font-size: 0.95rem; line-height: 1.4 }

/* This keeps its room, or the page could shift under the finger that's down. */
.withheld { visibility: hidden }

.buttons, .modes, .trial { display: flex; flex: 1 1 18.5rem; align-items: center; min-width: 0 }
.modes { flex-basis: 23rem; gap: 0.3rem }
.buttons { container-type: inline-size }
.segmented { flex: none }
.segmented button { padding-inline: 0.5rem }

/* These give up their width first when the row is tight. */
.icon { flex: 0 1 2.25rem; min-width: 24px; padding-inline: 0 }
.start-over { margin-right: 0.3rem }

.help { flex: none; min-width: 5.8rem; margin-left: auto; padding-inline: 0.5rem }

@container (width < 21rem) {
  .segmented button, .help { gap: 0.2rem; padding-inline: 0.25rem }
  .help { min-width: 5.3rem }
}

.trial { gap: 0.3rem; border-radius: var(--radius) }
.trial b { display: flex; align-items: center; gap: 0.3rem; margin-right: auto; color: var(--pencil) }
.trial > * { flex: none }
.trial button { padding-inline: 0.5rem }

/* Its words go under the switch, so that it fits beside a trial's buttons. */
.auto-rock {
  display: flex;
  flex: none;
  flex-direction: column;
  align-items: center;
  gap: 0.15rem;
  font-size: 0.75rem;
  line-height: 1;
  white-space: nowrap;
}

.auto-rock input { margin: 0 }

i { width: 0.9rem; height: 0.9rem; border-radius: 0.15rem }
i.bone { background: var(--bone); border-radius: 0.3rem }
i.rock { background: #946649 }
