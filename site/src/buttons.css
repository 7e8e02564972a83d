.controls { grid-area: controls; align-self: start; display: grid; grid-template-columns: 1fr 1fr; gap: 0.75rem }
.controls > button:last-of-type:nth-of-type(odd) { grid-column: span 2 }
.controls button:not(.primary) { background: rgb(183 155 255 / 0.13) }
.controls button:not(.primary, :disabled):hover { background: rgb(183 155 255 / 0.24) }

/* Only the buttons take a touch, and each has a solid ground, since a zoomed crystal runs under them.
   stage.css sets --buttons-top, and keeps an unzoomed crystal clear of them. */
.view-buttons { position: absolute; top: var(--buttons-top); right: 1.25rem; display: flex; gap: 0.25rem; pointer-events: none }
.view-buttons button { color: var(--foreground); background: #1c1535; pointer-events: auto }
.view-buttons button[aria-pressed="true"] { background: #43357a }

@media (hover: hover) {
  .view-buttons button:not([aria-pressed="true"]):hover { background: #2d2354 }
}

/* On a small screen, Rainbow light gives way. Its words wrap, and then its icon goes. */
@media (max-width: 52rem) and (orientation: portrait), (max-width: 38rem), (max-height: 32rem) {
  .view-buttons { right: 0.25rem; justify-content: right; max-width: calc(100% - 0.5rem) }
  .view-buttons .worded { flex-shrink: 1; inline-size: 9.25rem; min-inline-size: 2.75rem; padding: 0; font-size: 0.82rem; line-height: 1.1; white-space: normal }

  @container (width < 19.5rem) {
    .worded :global(svg) { display: none }
  }
}

/* On a short screen, a wide stage has the buttons in a column, beside the showcase. */
@media (max-height: 32rem) {
  @container (aspect-ratio > 1) {
    .view-buttons { flex-direction: column; max-height: calc(100% - 0.5rem) }
    .view-buttons .worded { writing-mode: vertical-rl }
  }

  /* A very wide one has room for Rainbow light between them. */
  @container (aspect-ratio > 2) {
    .view-buttons .worded { position: absolute; right: calc(100% + 0.25rem); writing-mode: inherit }
  }
}
