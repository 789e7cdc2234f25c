.tools { display: grid; gap: 0.6rem }

/* This has room for its longest text, so that the model above it keeps its size. */
.message { display: flex; align-items: center; min-height: 4.3rem }
.message p { margin: 0; font-size: 0.95rem; line-height: 1.4 }

.buttons { display: flex; align-items: center; gap: 0.15rem }

.help { min-width: 6.4rem; margin-left: auto }

i { width: 0.9rem; height: 0.9rem; border-radius: 0.15rem }
i.bone { background: var(--bone); border-radius: 0.3rem }
i.rock { background: #946649 }
