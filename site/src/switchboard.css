.switchboard {
  display: grid;
  grid-template-columns: repeat(var(--columns), minmax(0, 3.6rem));
  justify-content: center;
  gap: 0.4rem;
}

.switch {
  display: grid;
  border-radius: 9px;
  background: linear-gradient(#2a3266, #1b2149);
  box-shadow: inset 0 1px #ffffff22, 0 2px 3px #00000066;
}

.breaker, .padlock { cursor: pointer; touch-action: manipulation; user-select: none }
.breaker { display: block; padding: 0.35rem 0.35rem 0.2rem; border-radius: 9px 9px 0 0 }

.padlock { display: grid; place-content: center; height: 1.5rem; border-radius: 0 0 9px 9px; color: var(--mist) }
.padlock :global(svg) { width: 0.95rem; height: 0.95rem; stroke-width: 2.5 }
.padlock:hover { background: #ffffff14 }
.padlock[aria-pressed="true"] { forced-color-adjust: none; color: var(--night); background: var(--moonlight) }
.flagged .padlock { background: #ff8a80 }

.switch:has(.traced) { box-shadow: 0 0 0 2px var(--wire) }

/* A lever is drawn with backgrounds alone, which a high-contrast theme would remove. */
.slot {
  forced-color-adjust: none;
  display: block;
  height: clamp(2.4rem, 5.5svh, 3.1rem);
  padding: 2px;
  border-radius: 6px;
  background: var(--street);
  box-shadow: inset 0 2px 4px #000;
}

.lever {
  display: grid;
  place-items: center;
  height: 58%;
  border-radius: 4px;
  font: 700 0.95rem / 1 var(--font-letters);
  color: var(--moonlight);
  background: color-mix(in srgb, var(--wire) 35%, var(--night));
  box-shadow: inset 0 2px #ffffff22;
  translate: 0 72%;
  transition: translate 0.12s ease-in, background-color 0.2s;
}

[aria-checked="true"] .lever {
  color: var(--night);
  background: var(--wire);
  box-shadow: inset 0 -3px #00000033, 0 0 10px color-mix(in srgb, var(--wire) 50%, transparent);
  translate: 0;
}

@media (width < 56rem) and (height < 52rem) {
  .switchboard { row-gap: 0.3rem }
  .breaker { padding-block: 0.25rem 0.15rem }
  .slot { height: 2.1rem }
}

/* A high-contrast theme can make the panel as pale as a shut padlock. */
@media (forced-colors: active) {
  .locked .padlock { color: Canvas; background: CanvasText }
}
