/* The drawing's origin is the middle of the tower's roof, and its units are pixels. */
.flock {
  position: absolute;
  top: calc(var(--cell) * var(--columns) * 0.2);
  left: 50%;
  z-index: -1;
  width: 1px;
  height: 1px;
  overflow: visible;
  pointer-events: none;
  animation: arrive 0.8s;
}

@keyframes arrive { from { opacity: 0 } }

.wing { animation: flap calc(0.26s + var(--beat) * 0.14s) calc(var(--beat) * -1s) ease-in infinite alternate }

@keyframes flap { to { transform: scaleY(-0.7) } }

.passing {
  --size: 1;
  fill: var(--moonlight);
  animation: pass 11s linear both;
}

@keyframes pass {
  from { transform: translate(-30vw, calc(90px * var(--size) - 40px)) scale(var(--size)) }
  to { transform: translate(calc(75vw + 1050px * var(--size)), calc(-110px * var(--size))) scale(var(--size)) }
}

.circling {
  --radius: calc(var(--cell) * var(--columns) * (0.25 + var(--reach) * 0.5));
  --lift: calc(var(--cell) * (-0.5 - var(--height) * 1.3));
  --lap: calc(6s + var(--reach) * 5s);
  fill: #ffb45e;
  animation: circle var(--lap) calc(var(--lap) * var(--phase) * -1) infinite;
}

/* The circle is seen almost edge on, so a bird is smaller and fainter on the far side. */
@keyframes circle {
  0% { transform: translate(var(--radius), var(--lift)) scale(0.3, 0.6) }
  25% { transform: translate(0, calc(var(--lift) + 24px)) scale(-0.8, 0.8) }
  50% { transform: translate(calc(var(--radius) * -1), var(--lift)) scale(0.3, 0.6); opacity: 1 }
  75% { transform: translate(0, calc(var(--lift) - 24px)) scale(0.5); opacity: 0.5 }
  100% { transform: translate(var(--radius), var(--lift)) scale(0.3, 0.6) }
  0%, 50% { animation-timing-function: ease-in }
  25%, 75% { animation-timing-function: ease-out }
}

.waiting {
  fill: var(--mist);
  transform:
    translate(calc(var(--cell) * var(--columns) * -0.25), calc(var(--cell) * -1.2))
    scale(0.65);
}

.emblem { width: 1.3em; height: 1.3em; fill: var(--lamp) }

@media (width < 56rem) {
  .passing { --size: 0.55 }
}

/* A high-contrast theme can make the sky white. */
@media (forced-colors: active) {
  .passing, .waiting { fill: CanvasText }
}

/* Birds that stand still would hide any words in front of them, so they keep close to the crown. */
@media (prefers-reduced-motion: reduce) {
  .flock, .wing { animation: none }

  .circling {
    --radius: calc(var(--cell) * var(--columns) * (0.2 + var(--reach) * 0.25));
    --lift: calc(var(--cell) * (-0.2 - var(--height) * 0.5));
    animation-play-state: paused;
  }

  /* The highest bird is 210 pixels above the origin, and is put just above the mast. */
  .passing {
    --width: calc(var(--cell) * var(--columns));
    animation: none;
    transform:
      translate(calc(var(--width) * 0.45), calc(var(--width) * -0.2 - 0.75rem))
      scale(calc(var(--size) * 0.5))
      translateY(210px);
  }
}
