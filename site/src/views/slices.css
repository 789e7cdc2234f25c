.side-4 { --side: 4 }
.side-5 { --side: 5 }
.side-6 { --side: 6 }

/* The cards are as large as they can be with all three rows in the window, beside the model. */
.slices {
  --card-by-width: calc((100vw - 26.5rem) / var(--side) - 0.5rem);
  --card-by-height: calc((100dvh - 5.5rem) / 3 - 4.6rem);
  --card-width: clamp(5.4rem, min(var(--card-by-width), var(--card-by-height)), 16rem);
  display: grid;
  gap: 0.5rem;
  align-content: center;
}

/* A finished block's slices make way for its skeleton. */
.slices.finished { --card-by-width: calc(48vw / var(--side) - 0.5rem) }

h2 {
  margin: 0;
  font: 600 0.72rem/1.4rem var(--font-sans);
  letter-spacing: 0.09em;
  text-transform: uppercase;
  color: var(--axis);
}

h2 small {
  margin-left: 0.4rem;
  font: 400 0.78rem/1 var(--font-sans);
  letter-spacing: 0;
  text-transform: none;
  color: var(--muted-foreground);
}

.strip {
  display: grid;
  grid-template-columns: repeat(var(--side), var(--card-width));
  gap: 0.5rem;
}

.slice {
  padding: 0 0.35rem;
  border: 1px solid #2a2d33;
  border-radius: var(--radius);
  background: var(--panel);
}

header {
  display: flex;
  align-items: center;
  justify-content: space-between;
  height: 1.7rem;
  container-type: inline-size;
}

h3 { margin: 0; font: 600 0.78rem var(--font-sans); color: var(--axis); white-space: nowrap }

.tally { font-size: 0.75rem; font-variant-numeric: tabular-nums; color: var(--muted-foreground) }

.done { display: flex; color: var(--axis) }

header button {
  display: block;
  padding: 0 0.4rem;
  border-radius: 0.3rem;
  background: var(--rock);
  color: white;
  font: 0.72rem/1.25rem var(--font-sans);
  white-space: nowrap;
}

header button:hover { background: #8c6146 }

@container (width < 6.5rem) {
  header button span { display: none }
}

ul {
  display: flex;
  flex-wrap: wrap;
  justify-content: center;
  gap: 0.15rem;
  margin: 0;
  padding: 0.3rem 0;
  list-style: none;
}

li {
  min-width: min(1.45rem, 15%);
  margin: 0;
  padding: 0 0.2rem;
  border-radius: 0.4rem;
  background: var(--bone);
  color: #221a10;
  font: 700 0.88rem/1.35rem var(--font-sans);
  text-align: center;
  transition: background 0.2s, color 0.2s;
}

li.found { background: #26292e; color: #9a9da3; font-weight: 400 }

.slice.current { border-color: var(--axis) }
.slice.hinted { border-color: var(--hint); box-shadow: 0 0 0 1px var(--hint), 0 0 1.2rem #ffd23f44 }
.slice.faulty { border-color: var(--mistake); background: #33191a }
.faulty .tally { color: var(--mistake) }
