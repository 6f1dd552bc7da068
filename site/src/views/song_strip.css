/* This keeps its height, so that the board stays put as steps come and go. */
.song {
  grid-column: 1 / -1;
  grid-template-columns: auto minmax(0, 1fr);
  align-items: center;
  gap: 0.4rem;
  height: 6.6rem;
  padding: 0 0.5rem;
  outline: none;
}

.song-buttons { display: grid; gap: 0.4rem }
.invitation { margin: 0 0.5rem; color: #d9e8dd; line-height: 1.35 }

#strip { position: relative; padding: 4px; overflow-x: auto; scrollbar-width: thin }
.steps { display: flex; flex-wrap: nowrap; gap: 5px; width: max-content }

.step {
  display: grid;
  grid-template-columns: 1fr auto;
  border-radius: 8px;
  background: var(--secondary);
}

.opener { grid-column: 1 / -1; display: grid; justify-items: start; padding: 4px 6px 0; cursor: pointer }
.opener strong { font: 700 0.9rem / 1.25rem var(--font-heading); white-space: nowrap }
.opener small { font-size: 0.7em; color: inherit }

.picture { width: 3.375rem; height: 2.25rem; border-radius: 4px; background: #dfbb88 }
.picture path { fill: none; stroke: #c43520; stroke-width: 26 }
.picture circle { fill: #1f5d55 }
