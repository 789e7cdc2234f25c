.help { width: min(42rem, 94vw); max-width: none }

h2 { outline: none }

.rules { display: flex; flex-wrap: wrap; align-items: center; justify-content: center; gap: 1rem }

figure { margin: 0; text-align: center }

canvas { display: block; width: 9rem; height: 9rem }

ol { flex: 1 1 16rem; margin: 0; font-size: 1rem }
ol li + li { margin-top: 0.6rem }

ul { color: var(--muted-foreground) }

b { color: var(--bone) }
