nav { display: flex; align-items: center }

.segmented { margin-right: 0.5rem }

span { min-width: 2.8rem; font-size: 0.9rem; text-align: center; white-space: nowrap }

@media (width < 46rem) {
  nav { order: 1; width: 100% }
  .segmented { margin-right: auto }
  .segmented button { padding-inline: 0.45rem }

  /* A touch screen's buttons are larger, and on a narrow phone the arrows make room for them. */
  .segmented, span { flex: none }
  .icon { flex-shrink: 1; min-width: 0; padding-inline: 0 }
}
