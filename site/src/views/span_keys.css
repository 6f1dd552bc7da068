/* The height leaves room for a scroll bar, so that the board stays put if one appears in a drag. */
.keys {
  display: flex;
  align-items: start;
  gap: 5px;
  min-height: 5.6rem;
  padding: 3px;
  overflow-x: auto;
  scrollbar-width: thin;
}

.key {
  position: relative;
  flex: 1 0 3.4rem;
  display: flex;
  flex-direction: column;
  align-items: start;
  gap: 1px;
  height: auto;
  padding: 0.4rem 0.3rem;
  border-radius: 8px;
  color: var(--ink);
  line-height: 1.2;
  white-space: nowrap;
  box-shadow: 0 3px 0 #0007;
  user-select: none;
  cursor: pointer;
}

.key:active { translate: 0 2px; box-shadow: 0 1px 0 #0007 }
strong { font: 700 1.2rem / 1.1 var(--font-heading) }
small { font-size: 0.72rem; color: #54422f }
.sour { color: #9c2517; font-weight: 700 }
.bar { height: 4px; margin: 2px 0; border-radius: 2px; background: var(--rubber) }

@media (max-width: 600px) {
  .keys { gap: 3px }
  .key { flex-basis: 3.25rem; padding-inline: 0.25rem }
  small { font-size: 0.62rem }
}
