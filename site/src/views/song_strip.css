/* This keeps its height, so that the board stays put as steps come and go. */
.song {
  grid-template-columns: auto minmax(0, 1fr);
  align-items: center;
  gap: 0.4rem;
  height: 7rem;
  padding: 0 0.5rem;
  outline: none;
}

.song-buttons { display: grid; gap: 0.4rem }
.invitation { margin: 0 0.5rem; color: #d9e8dd; line-height: 1.35 }

#strip { position: relative; padding: 4px; overflow-x: auto; scrollbar-width: thin }
.steps { display: flex; flex-wrap: nowrap; gap: 5px; width: max-content }
.steps :global(.sortable-row) { position: relative; padding: 0; border: none }

/* The handle stands beside the picture. */
.steps :global(.sortable-handle) {
  position: absolute;
  inset: 4px 2px auto auto;
  z-index: 1;
  width: 1.5rem;
  min-width: 0;
  height: 2.25rem;
  min-height: 0;
  margin: 0;
  padding: 9px 6px;
}

.step {
  display: grid;
  grid-template-columns: 1fr auto;
  border-radius: 8px;
  background: var(--secondary);
}

.step[aria-current] { color: #ffd391; outline: 3px solid #f0a63c; outline-offset: -2px }

.opener {
  grid-column: 1 / -1;
  display: grid;
  justify-content: start;
  gap: 0;
  height: auto;
  padding: 4px 6px 0;
  text-align: start;
  cursor: pointer;
}

.opener strong { font: 700 0.9rem / 1.25rem var(--font-heading); white-space: nowrap }
.opener small { font-size: 0.7em; color: inherit }

.picture { width: 3.375rem; height: 2.25rem; border-radius: 4px; background: #dfbb88 }
.picture path { fill: none; stroke: #c43520; stroke-width: 26 }
.picture circle { fill: #1f5d55 }

.beats, .more { height: 1.75rem; min-height: 0; color: inherit }
.beats { justify-content: start; gap: 1px; width: 4rem; padding: 0 0 0 6px; font-size: 0.75rem }
.more { width: 1.75rem; min-width: 0 }

@media (max-width: 600px) {
  .song-buttons button { padding-inline: 0.5rem; font-size: 0.8rem }
  .song-buttons :global(svg) { display: none }
}
