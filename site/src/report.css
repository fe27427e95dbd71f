.score {
  display: grid;
  grid-template-columns: 1.2fr 1fr 1.3fr;
  margin: 0;
  padding-block: 0.5rem;
  border-block: 1px solid #ffffff1a;
  text-align: center;
}

.score div { display: flex; flex-direction: column-reverse }
.score dt { font-size: 0.78rem; font-weight: 400; color: var(--mist) }
.score dd { margin: 0; font: 600 1.4rem / 1.2 var(--font-letters) }

.report { display: grid; gap: 0.25rem; text-align: center }
.report h2 { font-size: 1.3rem }
.report p { color: var(--mist); font-size: 0.875rem; text-wrap: balance }
.report .solved { color: var(--mint) }
.report .message { color: var(--lamp); font-weight: 600; letter-spacing: 0.05em }
.report .checked { margin-top: 0.25rem; font-size: 0.75rem }

.banner {
  position: absolute;
  bottom: -0.5rem;
  z-index: 2;
  padding: 0.25rem 0.9rem;
  border-radius: 1rem;
  font-size: 0.85rem;
  font-weight: 600;
  color: var(--night);
  background: var(--mint);
}

@media (width >= 56rem) {
  .banner { display: none }
}
