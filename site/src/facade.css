/* As lengths, these are worked out once. Otherwise each window would redo their sums at every move. */
@property --cell { syntax: "<length>"; inherits: true; initial-value: 0px }
@property --storey { syntax: "<length>"; inherits: true; initial-value: 0px }

/* Everything is measured in cells. A cell is as wide as lets the tower fit the scene both ways. */
.facade {
  --sign-width: clamp(5.4rem, 22cqw, 11rem);
  --margin: calc(var(--sign-width) + var(--word-lock-width));
  --cell: min(
    (100cqw - var(--margin) - 0.75rem) / (var(--columns) + 0.4),
    max(2.2rem, var(--headroom) / (var(--floors) * 1.25 + var(--columns) * 0.22 + 1.4)),
    max(3.3rem, 7dvh)
  );
  --full-storey: max(var(--cell) * 1.25, var(--cell) + 0.7rem);
  --storey: min(var(--full-storey), max(2rem, var(--cell) * 1.2, var(--room-for-floors, 100rem) / var(--floors)));
  /* Where a storey is lowered to save room, its letters and their tags move apart to stay clear. */
  --lowered: calc(var(--full-storey) - var(--storey));
  position: relative;
  isolation: isolate;
  display: grid;
  grid-template-rows: auto auto 1fr;
  justify-items: center;
  min-height: 84%;
  width: calc(var(--cell) * (var(--columns) + 0.4));
  margin-right: var(--margin);
  clip-path: inset(-100vh -200vw 0);
}

.glow {
  position: absolute;
  inset: -35% -75%;
  z-index: -1;
  background: radial-gradient(closest-side, #ffc45e70, #ff9d5c22 55%, transparent);
  pointer-events: none;
  transition: opacity 0.6s;
}

.crown { display: block; width: var(--crown-width, 70%); overflow: visible }
.steps { fill: var(--stone); stroke: var(--stone-edge) }
.mast, .fluting { stroke: var(--stone-edge); stroke-width: 1.4 }
.beacon { fill: #ff6b6b; animation: blink 3s infinite }

@keyframes blink { 50% { opacity: 0.15 } }

.floors {
  position: relative;
  width: 100%;
  padding: calc(var(--cell) * 0.2);
  background: var(--stone);
  box-shadow: inset 0 2px var(--stone-edge), inset 1px 0 var(--stone-edge), inset -1px 0 var(--stone-edge);
}

.floor { position: relative; display: flex }

/* The floors below the puzzle are already dark. They make a short tower as tall as the others. */
.lower-floors {
  width: 100%;
  min-height: calc(var(--cell) * 0.9);
  padding-inline: calc(var(--cell) * 0.2);
  background:
    repeating-linear-gradient(var(--stone) 0 calc(var(--cell) * 0.2), transparent 0 calc(var(--cell) * 0.625)),
    repeating-linear-gradient(90deg, var(--stone) 0 calc(var(--cell) * 0.08), #0d1230 0 calc(var(--cell) * 0.42), var(--stone) 0 calc(var(--cell) * 0.5)) content-box,
    var(--stone);
  box-shadow: inset 1px 0 var(--stone-edge), inset -1px 0 var(--stone-edge);
}

/* Only its colors say whether a window is lit, so a high-contrast theme mustn't replace them. */
.window {
  forced-color-adjust: none;
  position: relative;
  display: grid;
  grid-template: 1fr / 1fr;
  place-items: stretch;
  width: var(--cell);
  height: var(--storey);
  padding: calc(var(--cell) * 0.13) calc(var(--cell) * 0.08) calc(var(--cell) * 0.17);
  background: none;
  cursor: pointer;
  touch-action: manipulation;
  user-select: none;
}

.glass {
  display: grid;
  place-items: center;
  border-bottom: calc(var(--cell) * 0.06) solid var(--wire);
  border-radius: 3px 3px 1px 1px;
  padding-bottom: calc(0.2em + var(--lowered) * 0.9);
  font: 700 calc(var(--cell) * 0.52) / 1 var(--font-letters);
  color: #6d77ab;
  background: #090d25;
  transition: background-color 0.25s, color 0.25s, box-shadow 0.25s;
}

.lit .glass {
  color: #2b1c00;
  background: linear-gradient(#ffffff55, transparent 55%) var(--lamp);
  box-shadow: 0 0 calc(var(--cell) * 0.25) #ffc45e66;
}

.spelled .lit .glass { background-color: var(--mint); box-shadow: 0 0 calc(var(--cell) * 0.25) #86f0c355 }

.tag {
  position: absolute;
  bottom: calc(var(--cell) * 0.04 - var(--lowered) * 0.3);
  left: 50%;
  z-index: 2;
  min-width: 1.5em;
  border-radius: 1em;
  font: 700 max(9px, var(--cell) * 0.21) / 1.3 var(--font-letters);
  text-align: center;
  color: var(--night);
  background: var(--wire);
  box-shadow: 0 0 0 1.5px var(--stone);
  translate: -50%;
}

.window:not(.unlocked) .tag { display: flex; align-items: center; padding-inline: 0.15em; border-radius: 2px }
.tag :global(svg) { flex: none; width: 1.1em; height: 1.1em; stroke-width: 3 }

.window:not(.lit) :is(.tag, .glass) { --dimmed: color-mix(in srgb, var(--wire) 35%, var(--night)) }
.window:not(.lit) .tag { color: var(--moonlight); background: var(--dimmed) }
.window:not(.lit) .glass { border-color: var(--dimmed) }

.traced .glass { outline: max(2px, var(--cell) * 0.055) solid var(--wire) }
.traced.lit .glass { background-color: var(--wire) }

.cable {
  position: absolute;
  inset: calc(var(--cell) * 0.2);
  width: calc(var(--cell) * var(--columns));
  height: calc(var(--storey) * var(--floors));
  overflow: visible;
  pointer-events: none;
  filter: drop-shadow(0 0 3px var(--wire));
}

.cable path {
  fill: none;
  stroke: var(--wire);
  stroke-width: 2px;
  stroke-linejoin: round;
  vector-effect: non-scaling-stroke;
}

.sign {
  position: absolute;
  inset: 0 auto 0 calc(100% + var(--cell) * 0.2 + var(--word-lock-width));
  display: flex;
  flex-wrap: wrap;
  align-content: center;
  align-items: center;
  gap: 0 0.15em;
  width: var(--sign-width);
  padding-left: calc(var(--sign-width) * 0.07);
  font: 600 max(0.7rem, var(--sign-width) * 0.112) / 1.35 var(--font-letters);
  letter-spacing: calc(var(--sign-width) * 0.012 - 1px);
  color: var(--mist);
  text-shadow: 0 1px 4px var(--night);
}

.spelled .sign { color: var(--mint) }
.hint { flex-basis: 100%; font-size: max(0.65rem, 0.75em); white-space: pre; color: var(--lamp) }

@media (prefers-reduced-motion: reduce) {
  .beacon { animation: none }
}
