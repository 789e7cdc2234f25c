.cabinet { width: min(54rem, 94vw); max-width: none }

.shelves { display: grid; grid-template-columns: repeat(auto-fill, minmax(min(14rem, 45%), 1fr)); gap: 0.75rem }

.exhibit {
  display: grid;
  align-content: start;
  gap: 0;
  padding: 0 0.25rem 0.75rem;
  border: 1px solid #2a2d33;
  border-radius: var(--radius);
  background: radial-gradient(closest-side, #352c23, #16171a);
  text-align: center;
}

.exhibit:hover { border-color: var(--primary) }

canvas { width: 100%; aspect-ratio: 1 }

i { font: italic 1.05rem var(--font-heading); color: var(--bone) }
