.box {
  margin-bottom: 0.6rem;
  padding: clamp(5px, 1vw, 10px);
  border-radius: 14px;
  background: linear-gradient(160deg, #c99d66, #ad7f4b);
  box-shadow: inset 0 1px 0 #f0d3a4, 0 9px 0 #7b5530, 0 22px 30px #0009;
}

/* On a short screen the box shrinks, so that all of it fits with the nameplate. */
@media (max-width: 860px) {
  .box { width: min(100%, (100svh - 2.75rem) * var(--aspect, 1.5)); margin-inline: auto }
}

/* This is where screen.stet stands the box on end. */
@media (max-width: 600px) and (orientation: portrait) {
  .box { --aspect: 0.667 }
}

.surface {
  position: relative;
  border-radius: 6px;
  background: radial-gradient(ellipse at 35% 25%, #e8c795, #d2a870);
  box-shadow: 0 0 0 1px #8a633955;
}

#board {
  position: relative;
  display: block;
  width: 100%;
  overflow: visible;
  cursor: crosshair;
  touch-action: none;
  user-select: none;
  -webkit-user-select: none;
  will-change: transform;
}

text { text-anchor: middle; font-weight: 700; fill: var(--ink) }
.in-hole { fill: #f3d9ae; font-family: var(--font-heading); dominant-baseline: central }

.band { fill: none; stroke-linejoin: round }
.blur { fill: var(--rubber); opacity: 0.35 }
.shadow { stroke: #3d230d; opacity: 0.22 }
.edge { stroke: #9c2517 }
.rubber { stroke: var(--rubber) }

.thread { stroke: #fff6e3; stroke-width: 2 }
.label { cursor: pointer }
.label rect { stroke: #5b3c1e66 }
.label text { font-size: 16px }

.cast { fill: #3d230d; opacity: 0.3 }
.head { fill: var(--paper); stroke: #6b4a28 }
.peg text { font-size: 11px }
.holding .head { fill: #1f5d55; stroke: #10332e }
.holding text { fill: var(--paper) }

.reach { cursor: grab }
#board.held, .held .reach { cursor: grabbing }
.peg { cursor: grab; outline: none }
.peg .reach { fill: transparent; transition: fill 0.12s }
.peg:hover .reach { fill: #fff5 }
.peg.lit .reach { fill: #fff6; stroke: #fff; stroke-width: 2 }
.peg:focus-visible .reach { fill: #fff6; stroke: #10332e; stroke-width: 3 }
