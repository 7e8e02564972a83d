.legend {
  grid-area: legend;
  align-self: end;
  display: grid;
  gap: 0.6rem;
  margin: 0;
  padding: 0 0 1.4rem;
  font-size: 0.82rem;
  color: var(--muted-foreground);
}

.legend li { display: grid; grid-template-columns: 1.25rem 1fr; align-items: center; gap: 0.6rem; margin: 0 }
.legend i { justify-self: center; aspect-ratio: 1 }
.dot { width: 0.4rem; rotate: 45deg; background: white }
.frame { width: 0.9rem; rotate: 45deg; border: 2px solid #ff4f8b }

.flaw {
  width: 1.1rem;
  border: 1px solid rgb(255 255 255 / 0.45);
  background:
    linear-gradient(35deg, transparent 44%, var(--rust) 0 56%, transparent 0),
    linear-gradient(125deg, transparent 42%, var(--rust) 0 58%, transparent 0) top right / 60% 55% no-repeat,
    var(--tarnish);
}

.bead {
  width: 1.25rem;
  border: 2px solid;
  border-radius: 50%;
  font: 600 0.7rem / 1rem var(--font-sans);
  text-align: center;
  color: var(--gold);
}

.bead.white { border-color: white; color: var(--night); background: white }

.help { width: min(38rem, 100vw - 2rem); max-width: none }
.help h2 { outline: none }
.help footer { display: flex; justify-content: end }

.rule { display: grid; grid-template: auto 1fr / 4.25rem 1fr; gap: 0.2rem 1.1rem; margin-block: 1.1rem }
.rule > * { margin: 0 }
.rule p { color: var(--muted-foreground) }
.rule h3 { font-size: 1rem }
.rule svg { grid-row: span 2; width: 100%; height: 5.25rem; stroke: var(--night); stroke-width: 0.06 }
.silver { fill: #6f6694 }
.gold { fill: var(--gold) }
.azure { fill: var(--azure) }
.tarnish { fill: var(--tarnish) }
.crack { fill: none; stroke: var(--rust); stroke-width: 0.09 }
.room { fill: none; stroke: var(--gold); stroke-dasharray: 0.125 }
