/* On a phone the brief, the scene and the controls are stacked. */
.stage {
  --headroom: calc(100svh - 25rem);
  --word-lock-width: 0px;
  display: grid;
  outline: none;
  grid-template: "brief" auto "scene" auto "controls" 1fr / minmax(0, 1fr);
}

/* The workshop's stage isn't a game, and has no locks. */
#game { --word-lock-width: clamp(1.1rem, 3vw, 1.6rem) }

.brief { grid-area: brief; z-index: 1; display: grid; gap: 0.2rem; padding: 0.25rem 1rem }
.brief :global(h1) { font-size: clamp(1.5rem, 3vw, 2.2rem); line-height: 1.1 }

.scene {
  grid-area: scene;
  container-type: inline-size;
  position: relative;
  display: grid;
  place-items: end center;
  min-height: 42svh;
  padding-top: 1rem;
}

.controls { grid-area: controls; z-index: 1; display: grid; align-content: start; gap: 0.75rem }

@media (width < 56rem) {
  .brief { font-size: 0.875rem }
  .controls { border-width: 1px 0 0; border-radius: 0; background: var(--street) }
}

/* On a short phone a game closes up, so that its floors, switches and tools are all above the fold. */
@media (width < 56rem) and (height < 52rem) {
  #game { --room-for-floors: calc(100svh - 25.75rem); --crown-width: 45% }
  #game .brief { display: flex; flex-wrap: wrap; align-items: baseline; gap: 0.1rem 0.6rem; padding-top: 0; line-height: 1.25 }
  #game .brief :global(h1) { font-size: 1.25rem }
  #game .brief :global(h1 ~ p) { flex-basis: 100% }
  #game .controls { gap: 0.35rem; padding: 0.6rem 0.75rem 1rem }
}

@media (width >= 56rem) {
  .stage {
    --headroom: calc(100dvh - 8rem);
    grid-template: "scene ." clamp(0.75rem, 50dvh - 22rem, 12rem) "scene brief" auto "scene controls" minmax(0, 1fr) "scene ." 0.5rem / minmax(0, 1fr) 23rem;
    height: max(100dvh - var(--bar-height), 30rem);
    column-gap: 1rem;
    width: min(100%, 82rem);
    margin-inline: auto;
    padding-inline: 1.5rem 2rem;
  }

  .brief { gap: 0.35rem; padding: 0 0.25rem 0.75rem }

  /* The panel scrolls if it has to, so that a long report never moves the tower. */
  .controls { align-self: start; max-height: 100%; overflow-y: auto }
}
