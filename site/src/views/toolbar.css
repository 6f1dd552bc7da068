.toolbar { display: flex; flex-wrap: wrap; align-items: center; gap: 0.3rem }
.toolbar > :global(button:not(.ghost)) { box-shadow: inset 0 0 0 1px #ffffff38 }

.thumbnail {
  width: 3.75rem;
  height: 2.5rem;
  margin-block: 3px;
  border-radius: 4px;
  background: #dfbb88;
}

.thumbnail path { fill: none; stroke: #c43520; stroke-width: 26 }
