/* The padlock stands between the tower and the word, and its button covers the word too. */
.word-lock {
  position: absolute;
  inset: 0 auto 0 calc(100% + var(--cell) * 0.2);
  display: grid;
  grid-template-columns: var(--word-lock-width) var(--sign-width);
  place-items: center end;
  gap: 0;
  height: auto;
  padding: 0;
  border-radius: 0 6px 6px 0;
  color: var(--mist);
  opacity: 1;
  touch-action: manipulation;
}

.word-lock :global(svg) { width: 88%; height: auto; padding: 2px; border-radius: 4px }
.unlocked { cursor: pointer }
.unlocked:hover { color: var(--moonlight); background: #ffffff14 }
.locked { cursor: default }
.locked :global(svg) { forced-color-adjust: none; stroke-width: 3; color: var(--night); background: var(--moonlight) }
