/*
 * The layouts. Every rule that depends on the window's size is in this file.
 *
 * The views' own sheets lay out a wide window, with the model and the tools beside the slices. Each
 * block here is a narrower layout, and also has the rules of those above it that cover its width.
 * Its selectors name a parent, so that they outrank the views' own.
 *
 * If you move a width, move it in the table in src/tests/layouts.tests too. A test compares them.
 */

/* Column: the slices scroll between the model above and the tools below. */
@media (width < 62rem) {
  body .page { padding: 0 0.5rem }
  .page > header { gap: 0; padding-top: 0.4rem }
  .page h1 { font-size: 1.35rem }
  .page main { flex-direction: column; gap: 0.5rem }
  .page .bench { display: contents }

  .bench .model { flex: none; height: max(27svh, 10rem); background-color: #111316; transition: height 0.7s }
  .bench .model.finished { height: 60svh }

  .bench .panel {
    position: sticky;
    bottom: 0;
    order: 1;
    margin: auto -0.5rem 0;
    padding: 0.25rem 0.5rem 0.5rem;
    border-width: 1px 0 0;
    border-radius: 0;
  }

  .slices .strip { grid-template-columns: repeat(auto-fit, minmax(min(9.5rem, 45%), 1fr)) }

  /* What a hint or the focus scrolls to has to clear the model above and the tools below. */
  .page .slices { --model-cover: 0px; --tools-cover: 9rem }
  .slices .slice, .slice header button { scroll-margin: var(--model-cover) 0 var(--tools-cover) }

  /* This is its card's margin, with room for the title and the reading. */
  .slice canvas { scroll-margin: calc(var(--model-cover) + 1.75rem) 0 calc(var(--tools-cover) + 2rem) }

  /* Unless the window is short, the model stays in sight. */
  @media (height > 36rem) {
    .bench .model { position: sticky; top: 0; z-index: 1 }
    .page .slices { --model-cover: 29svh }
  }
}

/* Narrow column: the picker of blocks has a row to itself. */
@media (width < 46rem) {
  .page nav { order: 1; width: 100% }
  .page nav .segmented { margin-right: auto }
  .page nav .segmented button { padding-inline: 0.45rem }

  /* A touch screen's buttons are larger, and on a narrow phone the arrows make room for them. */
  .page nav .segmented, .page nav > span { flex: none }
  .page nav .icon { flex-shrink: 1; min-width: 0; padding-inline: 0 }
}

/*
 * Sideways phone: there's no height for a second row of buttons. So the switch goes beside the
 * message, and "In pencil" goes under its icon.
 */
@media (34.5rem <= width < 44rem) {
  .tools .modes { flex-basis: 14rem }
  .tools .message { padding-right: 4.25rem }
  .tools .auto-rock { position: absolute; top: 1rem; right: 0 }
  .tools .trial button { padding-inline: 0.3rem }
  .tools .trial b { flex-direction: column; gap: 0.15rem; font-size: 0.75rem; font-weight: 400; line-height: 1 }

  /* Small sideways phone: "In pencil" is only its icon. */
  @media (width < 39rem) {
    .tools .trial b span { display: none }
  }
}

/* Phone: the buttons wrap to two rows. */
@media (width < 34.5rem) {
  /* The tools are at their tallest here, with a verdict under a long hint. */
  .page .slices { --tools-cover: 13.5rem }

  /* Small phone: "In pencil" goes under its icon. */
  @media (width < 24rem) {
    .tools .trial button { padding-inline: 0.3rem }
    .tools .trial b { flex-direction: column; gap: 0.15rem; font-size: 0.75rem; font-weight: 400; line-height: 1 }
  }
}

/*
 * A short window, of any width: in its middle, the answers to Start over would be under a finger that
 * taps the button twice.
 */
@media (height < 36rem) {
  dialog.confirm { margin-top: 0.25rem }
}
