.new-game .fields { display: grid; gap: inherit }
.seed-number small { display: block; margin-top: 0.35rem }

/* On a short screen, the fields go side by side. If they still don't fit, only they scroll. */
@media (max-height: 32rem) {
  .new-game { width: min(40rem, 100vw - 2rem); max-width: none; max-height: none; padding: 0 }
  .new-game form { display: flex; flex-direction: column; gap: 0.5rem; max-height: calc(100dvh - 0.5rem); padding: 0.6rem 1.25rem }
  .new-game h2 { margin: 0; font-size: 1.25rem }
  .new-game p { margin: 0 }
  .new-game footer { margin: 0; padding: 0; border: none }

  /* The paddings leave room for a focus ring, and bring all of a focused field into sight. */
  .new-game .fields {
    grid-template-columns: repeat(auto-fit, minmax(14rem, 1fr));
    align-items: start;
    column-gap: 1rem;
    margin: -0.25rem;
    padding: 0.25rem;
    overflow-y: auto;
    scroll-padding-block: 2.25rem;
  }
}
