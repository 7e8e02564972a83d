@import "stet/look";

@palette { color: #b79bff }

:root {
  --font-heading: "Iowan Old Style", "Palatino Linotype", Palatino, Georgia, serif;
  --night: #0b0818;
  --gold: #ffd24a;
  --azure: #4cc4ff;
  --tarnish: #33261f;
  --rust: #e0764a;
  --rainbow: #ffd84d, #ff8a3d, #f75fae, #a970ff, #4c8dff, #1fd3ea, #52e88c;
}

body { background: var(--night) }

main {
  display: grid;
  grid-template:
    ". title    stage" auto
    ". scores   stage" auto
    ". report   stage" auto
    ". controls stage" auto
    ". legend   stage" 1fr
    / 2rem 22rem minmax(0, 1fr);
  row-gap: 1.25rem;
  min-height: 100dvh;
  background: radial-gradient(ellipse at 64% 50%, #241a48, var(--night) 68%);
}

main > header { grid-area: title; display: grid; grid-template-columns: 1fr auto; align-items: last baseline; padding-top: 1.75rem }
main > header p { grid-column: span 2; margin: 0.5rem 0 0; color: var(--muted-foreground) }

h1 {
  width: fit-content;
  margin: 0;
  font-size: 3.25rem;
  font-weight: 500;
  line-height: 1.05;
  color: transparent;
  background: linear-gradient(100deg, var(--rainbow));
  background-clip: text;
}

h1 small { display: block; font-size: 0.42em; font-style: italic; letter-spacing: 0; color: var(--foreground) }

.seed-name { padding: 0.1rem 0.6rem; border: 1px solid rgb(183 155 255 / 0.35); border-radius: 1rem; font-size: 0.82rem; line-height: 1.2; white-space: nowrap }

.controls { grid-area: controls; align-self: start; display: grid; grid-template-columns: 1fr 1fr; gap: 0.75rem }
.controls > button:last-of-type:nth-of-type(odd) { grid-column: span 2 }
.controls button:not(.primary) { background: rgb(183 155 255 / 0.13) }
.controls button:not(.primary, :disabled):hover { background: rgb(183 155 255 / 0.24) }

dialog { background: #19132e; border-color: rgb(183 155 255 / 0.2) }
dialog h2 { font: 500 1.7rem var(--font-heading) }
.new-game .fields { display: grid; gap: inherit }
.seed-number small { display: block; margin-top: 0.35rem }

.stage { grid-area: stage; position: sticky; top: 0; height: 100dvh; container-type: size }
.stage canvas { position: absolute; inset: 0; width: 100%; height: 100%; cursor: grab; touch-action: none }
.stage canvas:focus-visible { outline: 1px solid rgb(255 255 255 / 0.25); outline-offset: -0.75rem; border-radius: 1.4rem }
.stage canvas.aiming { cursor: pointer }

/* Only the buttons take a touch, and each has a solid ground, since a zoomed crystal runs under them. */
.view-buttons { position: absolute; top: 1.25rem; right: 1.25rem; display: flex; gap: 0.25rem; pointer-events: none }
.view-buttons button { color: var(--foreground); background: #1c1535; pointer-events: auto }
.view-buttons button[aria-pressed="true"] { background: #43357a }

@media (hover: hover) {
  .view-buttons button:not([aria-pressed="true"]):hover { background: #2d2354 }
}

/* An unzoomed crystal is fitted to the showcase, which starts below a row of buttons on a touch
   screen or a small one. It then leaves the caption some room, and stays centered if it can. */
#showcase {
  position: absolute;
  inset: var(--button-row, 0px) 0 0;
  bottom: min(var(--button-row, 0px), max(1.25rem, 100cqh - 100cqw - var(--button-row, 0px)));
}

@media (pointer: coarse) {
  .stage { --button-row: 4rem }
}

#showcase::before {
  content: "";
  position: absolute;
  inset: 0;
  background:
    repeating-conic-gradient(transparent 0deg, rgb(11 8 24 / 0.55) 5deg, transparent 10deg),
    conic-gradient(var(--rainbow), #ffd84d);
  mask: radial-gradient(closest-side, black 30%, transparent);
  opacity: 0;
  transition: opacity 1.5s;
}

.rainbow #showcase::before { opacity: 0.55 }

.caption {
  position: absolute;
  inset: auto 1rem 1rem;
  display: flex;
  align-items: center;
  justify-content: center;
  gap: 0.75rem;
  min-height: 2rem;
  pointer-events: none;
}

.caption p { margin: 0; text-align: center; text-shadow: 0 0 6px var(--night), 0 0 12px var(--night) }
.caption button { flex: none; pointer-events: auto }

/* A small screen has a one-line title. */
@media (max-width: 52rem) and (orientation: portrait), (max-width: 38rem), (max-height: 32rem) {
  main { row-gap: 0.7rem }
  main > header { padding-top: 0.75rem }
  main > header p { display: none }
  h1 { font-size: 1.75rem }
  h1 small { display: inline; font-size: 0.7em }
  .caption { bottom: 0; font-size: 0.82rem }
  .view-buttons { justify-content: right; max-width: calc(100% - 0.5rem) }

  /* Rainbow light gives way where the buttons are short of room. Its words wrap, and its icon goes. */
  .view-buttons .worded { flex-shrink: 1; inline-size: 9.25rem; min-inline-size: 2.75rem; padding: 0; font-size: 0.82rem; line-height: 1.1; white-space: normal }

  @container (width < 19.5rem) {
    .worded svg { display: none }
  }
}

@media (max-height: 32rem) {
  .stage { --button-row: 3rem }
  .view-buttons { top: 0.25rem; right: 0.25rem }

  /* New game's fields go side by side. If they still don't fit, only they scroll. */
  .new-game { width: min(40rem, 100vw - 2rem); max-width: none; max-height: none; padding: 0 }
  .new-game form { display: flex; flex-direction: column; gap: 0.5rem; max-height: calc(100dvh - 0.5rem); padding: 0.6rem 1.25rem }
  .new-game h2 { margin: 0; font-size: 1.25rem }
  .new-game p { margin: 0 }
  .new-game footer { margin: 0; padding: 0; border: none }

  /* The paddings leave room for a focus ring, and bring all of a focused field into sight. */
  .new-game .fields {
    grid-template-columns: repeat(auto-fit, minmax(14rem, 1fr));
    align-items: start;
    column-gap: 1rem;
    margin: -0.25rem;
    padding: 0.25rem;
    overflow-y: auto;
    scroll-padding-block: 2.25rem;
  }
}

/* A narrow one has everything in one column. */
@media (max-width: 52rem) and (orientation: portrait), (max-width: 38rem) {
  main {
    grid-template:
      ".     title    .    " auto
      ".     scores   .    " auto
      ".     report   .    " auto
      "stage stage    stage" minmax(min(100vw + 3.5rem, 62dvh), 1fr)
      ".     controls .    " auto
      ".     legend   .    " auto
      / 1rem minmax(0, 1fr) 1rem;
  }

  .stage { position: relative; height: auto; --button-row: 2.25rem }
  .view-buttons { top: -0.5rem; right: 0.25rem }
}

/* A short, wide stage has the buttons in a column, beside the showcase. */
@media (max-height: 32rem) {
  @container (aspect-ratio > 1) {
    #showcase { inset: 0 3rem 0 0 }
    .view-buttons { flex-direction: column; max-height: calc(100% - 0.5rem) }
    .view-buttons .worded { writing-mode: vertical-rl }
  }

  /* A very wide one has room for Rainbow light between them. */
  @container (aspect-ratio > 2) {
    .view-buttons .worded { position: absolute; right: calc(100% + 0.25rem); writing-mode: inherit }
  }
}
