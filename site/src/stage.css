.stage { grid-area: stage; position: sticky; top: 0; height: 100dvh; container-type: size; --buttons-top: 1.25rem }
.stage canvas { position: absolute; inset: 0; width: 100%; height: 100%; cursor: grab; touch-action: none }
.stage canvas:focus-visible { outline: 1px solid rgb(255 255 255 / 0.25); outline-offset: -0.75rem; border-radius: 1.4rem }
.stage canvas.aiming { cursor: pointer }

/* picture/fit.stet fits an unzoomed crystal to the showcase. In a large window with a mouse, that's
   the whole stage. */
#showcase { position: absolute; inset: 0 }

#showcase::before {
  content: "";
  position: absolute;
  inset: 0;
  background:
    repeating-conic-gradient(transparent 0deg, rgb(11 8 24 / 0.55) 5deg, transparent 10deg),
    conic-gradient(var(--rainbow), #ffd84d);
  mask: radial-gradient(closest-side, black 30%, transparent);
  opacity: 0;
  transition: opacity 1.5s;
}

.rainbow #showcase::before { opacity: 0.55 }

.caption {
  position: absolute;
  inset: auto 1rem 1rem;
  display: flex;
  align-items: center;
  justify-content: center;
  gap: 0.75rem;
  min-height: 2rem;
  pointer-events: none;
}

.caption p { margin: 0; text-align: center; text-shadow: 0 0 6px var(--night), 0 0 12px var(--night) }
.caption :global(button) { flex: none; pointer-events: auto }

/* On a touch screen or a small one, the showcase starts below the row of buttons. */
@media (pointer: coarse), (max-width: 52rem) and (orientation: portrait), (max-width: 38rem), (max-height: 32rem) {
  #showcase {
    --button-height: 2.75rem;
    --button-row: calc(var(--buttons-top) + var(--button-height));
    top: var(--button-row);

    /* The same gap at the bottom keeps the crystal centered. But the gap only takes the height that
       a crystal as wide as the stage can spare, except that the caption always gets some room. */
    --spare-height: calc(100cqh - var(--button-row) - 100cqw);
    --caption-room: 1.25rem;
    bottom: clamp(var(--caption-room), var(--spare-height), var(--button-row));
  }
}

/* A small screen has a smaller caption. */
@media (max-width: 52rem) and (orientation: portrait), (max-width: 38rem), (max-height: 32rem) {
  .caption { bottom: 0; font-size: 0.82rem }
}

/* A short one has the buttons higher up. If its stage is wide, they're in a column at the right. */
@media (max-height: 32rem) {
  .stage { --buttons-top: 0.25rem }

  @container (aspect-ratio > 1) {
    #showcase { inset: 0 3rem 0 0 }
  }
}

/* On a narrow one the stage scrolls with the page, and the buttons reach into the gap above it. */
@media (max-width: 52rem) and (orientation: portrait), (max-width: 38rem) {
  .stage { position: relative; height: auto; --buttons-top: -0.5rem }
}
