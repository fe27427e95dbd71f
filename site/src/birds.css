/* The drawing's origin is the middle of the tower's roof, and its units are pixels. */
.flock {
  position: absolute;
  top: calc(var(--cell) * var(--columns) * 0.2);
  left: 50%;
  z-index: 3;
  width: 1px;
  height: 1px;
  overflow: visible;
  pointer-events: none;
}

.bird { animation: flap calc(0.26s + var(--beat) * 0.14s) calc(var(--beat) * -1s) infinite alternate }

@keyframes flap { to { scale: 1 0.3 } }

.passing {
  fill: var(--moonlight);
  stroke: var(--night);
  stroke-width: 1.2;
  paint-order: stroke;
  translate: calc(var(--x) * 1px) calc(var(--y) * 1px);
  animation: pass 11s linear both;
}

@keyframes pass {
  from { transform: translate(-32vw, 70px); opacity: 0 }
  4%, 97% { opacity: 1 }
  to { transform: translate(calc(70vw + 1050px), -130px); opacity: 0 }
}

@property --turn { syntax: "<angle>"; inherits: false; initial-value: 0deg }

.circling {
  --angle: calc(var(--turn) + var(--phase) * 1turn);
  --radius: calc(var(--cell) * var(--columns) * (0.25 + var(--reach) * 0.5));
  fill: #ffb45e;
  opacity: calc(0.65 + sin(var(--angle)) * 0.3);
  transform:
    translate(
      calc(cos(var(--angle)) * var(--radius)),
      calc(sin(var(--angle)) * var(--radius) * 0.14 - var(--cell) * (0.5 + var(--height) * 1.3))
    )
    rotate(atan2(cos(var(--angle)) * 0.3, sin(var(--angle)) * -1))
    scale(calc(0.6 + sin(var(--angle)) * 0.15));
  animation: circle calc(6s + var(--reach) * 5s) linear infinite, arrive 1.5s;
}

@keyframes circle { to { --turn: 1turn } }
@keyframes arrive { from { fill-opacity: 0 } }

.waiting {
  fill: var(--mist);
  translate: calc(var(--cell) * var(--columns) * -0.3) calc(var(--cell) * -1.3);
  scale: 0.55;
  animation: hover 3s ease-in-out infinite alternate, arrive 1.5s;
}

@keyframes hover { to { transform: translate(-24px, 10px) } }

.emblem { width: 1.3em; height: 1.3em; fill: var(--lamp) }

@media (prefers-reduced-motion: reduce) {
  .bird, .circling, .waiting { animation: none }
  .passing { animation: none; transform: translate(calc(var(--cell) * 9), -60px) }
}
