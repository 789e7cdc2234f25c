.page {
  display: grid;
  grid-template: auto 1fr / minmax(0, 1fr);
  min-height: 100dvh;
  padding: 0 1.25rem 0.75rem;
  background: #111316;
}

header {
  display: flex;
  flex-wrap: wrap;
  align-items: center;
  gap: 0.25rem 0.75rem;
  min-height: 3.5rem;
}

h1 { margin: 0 auto 0 0; font-size: 1.55rem; font-weight: 500; color: var(--bone) }

main { display: flex; justify-content: center; gap: 1.25rem }

.bench {
  position: sticky;
  top: 0.75rem;
  display: flex;
  flex: 1;
  flex-direction: column;
  justify-content: end;
  min-width: 0;
  max-width: 52rem;
  height: calc(100dvh - 4.25rem);
}

.panel {
  padding: 0.6rem 0.75rem 0.75rem;
  border: 1px solid #2a2d33;
  border-radius: var(--radius);
  background: var(--panel);
}

.panel.in-trial { border-color: var(--pencil); border-style: dashed; background: #17252e }

.scanning {
  align-self: center;
  font: italic 1.2rem var(--font-heading);
  text-align: center;
  color: var(--muted-foreground);
}

/* A block of stone glows under the scanner. */
.scanning::before {
  content: "";
  display: block;
  width: 6rem;
  height: 6rem;
  margin: 0 auto 1rem;
  border-radius: var(--radius);
  background: repeating-linear-gradient(var(--rock) 0 1.4rem, #5fd4c4 1.45rem 1.55rem);
  animation: glow 0.6s alternate infinite;
}

@keyframes glow { from { opacity: 0.25 } }
