.clue { color: var(--mist); font-style: italic; overflow-wrap: anywhere }
.clue b { font-style: normal; font-weight: 400; color: var(--lamp) }
.tools { display: flex; flex-wrap: wrap; justify-content: center }

/* Each icon is above its words, so that all the tools fit on one row of a phone. Where they don't,
   the last one drops to a row of its own. */
.tools button {
  flex: auto;
  flex-direction: column;
  gap: 0.15rem;
  min-width: max-content;
  max-width: 4.75rem;
  height: auto;
  padding: 0.2rem;
  font-size: 0.75rem;
  line-height: 1;
  touch-action: manipulation;
}
