.plaque { display: grid; gap: 0.6rem; justify-items: center; text-align: center; animation: appear 1.2s }

hgroup { min-height: 4.3rem; outline: none }

h2 { margin: 0; font: italic 500 1.9rem/1.3 var(--font-heading); color: var(--bone) }

@keyframes appear { from { opacity: 0 } }
