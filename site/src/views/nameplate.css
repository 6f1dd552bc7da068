/* This keeps to one line, so that the board stays put as the chord changes. */
.nameplate {
  display: none;
  height: 1.5rem;
  margin: -0.4rem 0 -0.2rem;
  font: 700 1.3rem / 1.5rem var(--font-heading);
  color: #ffd391;
  text-align: center;
  white-space: nowrap;
}

small { font-size: 0.6em; color: inherit }

@media (max-width: 860px) {
  .nameplate { display: block }
}
