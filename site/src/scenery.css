.sky { position: absolute; inset: 0; z-index: -2; width: 100%; height: 100dvh }

/* Behind text, a star would look like punctuation, so the stars fade out where there are words. */
.sky { mask-image: linear-gradient(transparent 10rem, #000 13rem) }

@media (width >= 56rem) {
  .sky { mask-image: linear-gradient(90deg, #000 50%, transparent 68%) }
}

.star { fill: var(--moonlight) }
.moon { fill: #f4efd8; filter: drop-shadow(0 0 18px #f4efd877) }

.skyline {
  position: absolute;
  bottom: -1px;
  left: 50%;
  width: 260vw;
  min-width: 2000px;
  max-width: none;
  translate: -50%;
  pointer-events: none;
}

.far { z-index: -1; fill: #171c4a }
.near { z-index: 1; fill: var(--street) }
