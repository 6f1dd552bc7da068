@import "stet/look";

@palette { color: #f0a63c; gray: neutral }

:root {
  --radius: 10px;
  --font-heading: "Iowan Old Style", "Palatino Linotype", Palatino, Georgia, serif;
  --paper: #fbf3e2;
  --ink: #33241a;
  --faint-ink: #6f5a48;
  --rubber: #dc432e;
  --background: light-dark(#fff, #0c1c19);
  --card: light-dark(#fff, #0c1c19);
  --popover: light-dark(#fff, #0c1c19);
  --secondary: light-dark(#eee, #16322d);
  --accent: light-dark(#eee, #16322d);
}

/* The box sits on a green cutting mat. */
body {
  background:
    radial-gradient(ellipse at 40% 35%, #ffffff12, #00000055 95%),
    linear-gradient(#ffffff09 1px, transparent 1px) 0 0 / 40px 40px,
    linear-gradient(90deg, #ffffff09 1px, transparent 1px) 0 0 / 40px 40px,
    #1a3833;
  min-height: 100dvh;
}

.workbench {
  --box-width: max(30rem, (100dvh - 22.5rem) * 1.5);
  display: grid;
  grid-template-columns: minmax(0, var(--box-width)) 18.5rem;
  justify-content: center;
  align-content: center;
  gap: 0.9rem 1.75rem;
  min-height: 100dvh;
  padding: 0.75rem 1.5rem;
  background: none;
}

.workbench > header {
  grid-column: 1 / -1;
  display: flex;
  flex-wrap: wrap;
  align-items: center;
  justify-content: space-between;
  gap: 0.5rem 1rem;
}

.workbench h1 { margin: 0; font-size: 1.6rem; color: var(--paper) }
.workbench > .stack { --gap: 0.7rem; align-content: start; min-width: 0 }
.workbench > aside { grid-row: span 2 }

.panel {
  display: grid;
  gap: 0.6rem;
  padding: 0.85rem;
  border: 1px solid #ffffff14;
  border-radius: var(--radius);
  background: #06120fd9;
}

.pair { display: grid; grid-template-columns: 1fr 1fr; align-items: center; gap: 0.5rem }
.setting { display: grid; grid-template-columns: 3.6rem minmax(0, 1fr); align-items: center }
.setting > * { grid-column: auto; margin: 0 }

/* This names a button's shortcut, in its corner. */
.key-cap {
  position: absolute;
  top: 0.3rem;
  right: 0.35rem;
  font: 600 0.62rem / 1 ui-monospace, monospace;
  text-transform: uppercase;
  opacity: 0.6;
}

@media (hover: none) {
  .key-cap { display: none }
}

@media (max-width: 860px) {
  .workbench { grid-template-columns: minmax(0, 36rem); align-content: start; padding: 0.75rem }
  .workbench h1 { font-size: 1.25rem }

  /* The song comes right below the board, so that they're in view together. */
  .workbench { row-gap: 0.7rem }
  .workbench > aside { grid-row: auto }
  .workbench > .instrument { display: contents }
  .instrument > :is(.hint, .keys), .workbench > aside { order: 1 }
}
