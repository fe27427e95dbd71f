.city { width: min(100%, 72rem); margin-inline: auto; padding: 1rem 1rem 2rem }
header { display: grid; gap: 0.3rem; text-align: center }
h1 { font-size: clamp(1.5rem, 3vw, 2.2rem); line-height: 1.15 }

ol {
  display: grid;
  grid-template-columns: repeat(3, 1fr);
  gap: 1.25rem 0;
  margin: 1.5rem 0 0;
  padding: 0;
  list-style: none;
}

li { margin: 0 }

li a {
  display: grid;
  align-content: start;
  height: 100%;
  padding-block: 0.5rem;
  border-radius: 12px;
  font-size: 0.85rem;
  text-align: center;
  text-decoration: none;
  color: inherit;
}

li a:hover { background: #ffffff10 }
li a > :not(svg) { padding-inline: 0.4rem }
b { font-weight: 600 }
.result { color: var(--mist) }
.solved .result { color: var(--mint) }
q { font-size: 0.7rem; letter-spacing: 0.05em; color: var(--lamp) }

li svg {
  width: 100%;
  height: clamp(7.5rem, 13vw, 10.5rem);
  margin-bottom: 0.5rem;
  border-bottom: 3px solid var(--stone-edge);
}

.stone { fill: var(--stone); stroke: #46529a; stroke-width: 0.7 }
rect { fill: #090d25 }
rect.lit { fill: var(--lamp) }
.solved rect.lit { fill: var(--mint) }

@media (width >= 56rem) {
  ol { grid-template-columns: repeat(6, 1fr) }
}
