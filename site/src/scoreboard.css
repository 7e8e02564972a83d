.scoreboard { grid-area: scores; display: grid; grid-template-columns: 1fr 1fr; gap: 0.75rem }

.player {
  display: grid;
  gap: 0.5rem;
  padding: 0.8rem;
  border: 1px solid rgb(255 255 255 / 0.1);
  border-radius: 0.6rem;
  background: rgb(255 255 255 / 0.035);
  transition: border-color 0.3s, box-shadow 0.3s;
}

.gold { --sheen: var(--gold) }
.azure { --sheen: var(--azure) }
.to-move { border-color: var(--sheen); box-shadow: 0 0 1.5rem -0.6rem var(--sheen) }
.player > * { margin: 0 }
.player h2 { font: 600 0.8rem var(--font-sans); letter-spacing: 0.1em; text-transform: uppercase; color: var(--sheen) }

.score { color: var(--muted-foreground) }
.score b { font: 500 3rem / 1 var(--font-heading); font-variant-numeric: lining-nums; color: var(--foreground) }

.levels figcaption { margin: 0; font-size: 0.78rem; color: var(--muted-foreground) }

.flight {
  display: flex;
  align-items: end;
  gap: 2px;
  height: 2.75rem;
  margin: 0;
  padding: 0;
  border-bottom: 1px solid rgb(255 255 255 / 0.15);
  list-style: none;
}

.flight li {
  flex: 0 1 1.2rem;
  margin: 0;
  border-radius: 2px 2px 0 0;
  font-size: 0.7rem;
  font-weight: 600;
  text-align: center;
  color: var(--night);
  background: linear-gradient(var(--sheen) 40%, color-mix(in srgb, var(--sheen) 50%, transparent));
}

.supplies { display: flex; justify-content: space-between; font-size: 0.78rem; color: var(--muted-foreground) }
.spent { text-decoration: line-through }

.report { grid-area: report; min-height: 6.25rem }
.report h2 { margin: 0; font: 500 1.7rem var(--font-heading) }
.report p { margin: 0.3rem 0 0; color: var(--muted-foreground) }

@media (max-width: 52rem) and (orientation: portrait), (max-width: 38rem), (max-height: 32rem) {
  .player { grid-template-columns: 1fr auto; align-items: baseline; gap: 0.1rem; padding: 0.45rem 0.65rem }
  .score b { font-size: 1.6rem }
  .levels { display: none }
  .supplies { grid-column: span 2 }
  .report { min-height: 4.5rem }
  .report h2 { font-size: 1.25rem }
  .report p { margin: 0; font-size: 0.85rem }
}
