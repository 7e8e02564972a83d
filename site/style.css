@import "stet/look";

@palette { color: #b79bff }

:root {
  --font-heading: "Iowan Old Style", "Palatino Linotype", Palatino, Georgia, serif;
  --night: #0b0818;
  --gold: #ffd24a;
  --azure: #4cc4ff;
  --tarnish: #33261f;
  --rust: #e0764a;
  --rainbow: #ffd84d, #ff8a3d, #f75fae, #a970ff, #4c8dff, #1fd3ea, #52e88c;
}

body { background: var(--night) }

main {
  display: grid;
  grid-template:
    ". title    stage" auto
    ". scores   stage" auto
    ". report   stage" auto
    ". controls stage" auto
    ". legend   stage" 1fr
    / 2rem 22rem minmax(0, 1fr);
  row-gap: 1.25rem;
  min-height: 100dvh;
  background: radial-gradient(ellipse at 64% 50%, #241a48, var(--night) 68%);
}

main > header { grid-area: title; display: grid; grid-template-columns: 1fr auto; align-items: last baseline; padding-top: 1.75rem }
main > header p { grid-column: span 2; margin: 0.5rem 0 0; color: var(--muted-foreground) }

h1 {
  width: fit-content;
  margin: 0;
  font-size: 3.25rem;
  font-weight: 500;
  line-height: 1.05;
  color: transparent;
  background: linear-gradient(100deg, var(--rainbow));
  background-clip: text;
}

h1 small { display: block; font-size: 0.42em; font-style: italic; letter-spacing: 0; color: var(--foreground) }

.seed-name { padding: 0.1rem 0.6rem; border: 1px solid rgb(183 155 255 / 0.35); border-radius: 1rem; font-size: 0.82rem; line-height: 1.2; white-space: nowrap }

dialog { background: #19132e; border-color: rgb(183 155 255 / 0.2) }
dialog h2 { font: 500 1.7rem var(--font-heading) }

/* A screen is narrow if it's upright and up to 52rem wide, or up to 38rem wide either way. It's
   short if it's up to 32rem high, and small if it's narrow or short. The sheets in src/ go by the
   same three sizes. A small screen has a one-line title. */
@media (max-width: 52rem) and (orientation: portrait), (max-width: 38rem), (max-height: 32rem) {
  main { row-gap: 0.7rem }
  main > header { padding-top: 0.75rem }
  main > header p { display: none }
  h1 { font-size: 1.75rem }
  h1 small { display: inline; font-size: 0.7em }
}

/* A narrow one has everything in one column. */
@media (max-width: 52rem) and (orientation: portrait), (max-width: 38rem) {
  main {
    grid-template:
      ".     title    .    " auto
      ".     scores   .    " auto
      ".     report   .    " auto
      "stage stage    stage" minmax(min(100vw + 3.5rem, 62dvh), 1fr)
      ".     controls .    " auto
      ".     legend   .    " auto
      / 1rem minmax(0, 1fr) 1rem;
  }
}
