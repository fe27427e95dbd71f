.clue { color: var(--mist); font-style: italic; overflow-wrap: anywhere }
.clue b { font-style: normal; font-weight: 400; color: var(--lamp) }
.tools { display: flex; justify-content: center; gap: 0.5rem }
