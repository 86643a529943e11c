@import "stet/look";

@palette { color: #17703c; gray: warm }

:root { --radius: 12px; --font-size: 16px }

/* What people type may be one long word, and can turn up in any sentence. Unlike break-word, this
   also keeps such a word from widening a grid, a row or a table. */
body { overflow-wrap: anywhere }

/* The look keeps these to one line, which would cut off a game's place or a name in a picker. */
.list small, .person { white-space: normal }
.person { flex-wrap: wrap; row-gap: 0 }

/* A mown pitch, which is the same in dark mode. */
.grass {
  color: #fff;
  background: repeating-linear-gradient(90deg, #17653a 0 10%, #1a6e3f 0 20%);
  print-color-adjust: exact;
}

.grass :is(h1, h2, p) { margin: 0 }

/* The sides' bibs. */
.orange { --bib: #ffa23e }
.blue { --bib: #7cc4ff }

/* The names run on, since two columns would look like two sides. */
dialog.deal ul { display: flex; flex-wrap: wrap; gap: 0.4rem; padding: 0; list-style: none }
dialog.deal li { margin: 0; padding: 0.15em 0.7em; border: 1px solid var(--border); border-radius: 1em }
.strengths { font-weight: 600; text-align: center }
.strengths p { margin: 0 }

.eyebrow { font-size: 0.8rem; font-weight: 700; letter-spacing: 0.06em; text-transform: uppercase }
.alert { max-width: none }
.note { white-space: pre-line }
.hint { display: grid; grid-template-columns: auto 1fr; gap: 0.5rem; align-items: center; color: var(--muted-foreground); font-size: 0.875rem }
.pair { display: grid; grid-template-columns: repeat(2, minmax(0, 1fr)); gap: 1rem }

.standings tr:has(.mine) { --row-background: color-mix(in srgb, var(--primary) 12%, var(--background)) }
.standings .place { display: inline-block; width: 1.7rem; border-radius: 50%; line-height: 1.7rem; text-align: center }
.standings .leader { color: #101820; background: #ffd24a; font-weight: 700 }

/* With all of the columns, even an ordinary name would be broken to make room. */
.standings { overflow-wrap: normal }

@media (max-width: 46rem) {
  .shell .language-name { display: none }

  /* There's room for the place, the name, the games and the points. A header's class is on its
     sort button, and the last five results have no such button. */
  .standings tr > :is(.detail, :has(.detail)), .standings th:not(:has(button)) { display: none }
  .standings tr > :is(.wrap, :has(.wrap)) { width: 100%; min-width: 0 }
  .standings bdi { overflow-wrap: anywhere }
  .standings tr > * { padding-inline: 0.4rem }
}

.sign-in { width: 100%; max-width: 24rem; margin-inline: auto }
.signed-out { visibility: hidden }
.sign-in-again { width: 26rem; border: 0; background: none; box-shadow: none }
.sign-in-again[open] { display: grid; gap: 1rem }
.sign-in-again > .row { order: -1 }
.sign-in-again::backdrop { background: var(--background) }
fieldset[name=code] { display: contents }
