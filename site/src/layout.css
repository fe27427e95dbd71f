.bar {
  z-index: 2;
  display: flex;
  flex-wrap: wrap;
  align-items: center;
  justify-content: space-between;
  min-height: var(--bar-height);
  padding: 0 clamp(0.6rem, 2vw, 1.5rem);
}

.name {
  display: flex;
  align-items: center;
  font: 500 clamp(1rem, 2vw, 1.2rem) var(--font-heading);
  white-space: pre;
  text-decoration: none;
  color: inherit;
}

.name :global(.emblem) { margin-right: 0.3em }

nav { display: flex; align-items: center; gap: clamp(0rem, 1vw - 0.25rem, 0.4rem) }

nav a {
  padding: 0.45rem clamp(0.4rem, 1vw, 0.75rem);
  border-radius: 8px;
  font-size: 0.875rem;
  white-space: pre;
  text-decoration: none;
  color: var(--mist);
}

nav a:hover, nav a[aria-current] { color: var(--moonlight); background: #ffffff14 }

.missing { display: grid; place-content: center; justify-items: center; gap: 1rem; padding: 1rem 1rem 20vh; text-align: center }
