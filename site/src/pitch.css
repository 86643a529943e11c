.pitch {
  --line: 2px solid #fff4;
  position: relative;
  display: grid;
  grid-template-columns: repeat(2, minmax(0, 1fr));
  padding: 0.6rem;
  border-radius: 1rem;
}

/* The center circle. */
.pitch::before {
  content: "";
  position: absolute;
  inset: 0;
  width: 6rem;
  height: 6rem;
  margin: auto;
  border: var(--line);
  border-radius: 50%;
}

.half {
  position: relative;
  display: grid;
  grid-template-rows: auto 1fr;
  gap: 1rem;
  min-height: 18rem;
  padding: 0.75rem 0.25rem 1.25rem;
  border: var(--line);
}
.half + .half { border-inline-start: 0 }

h3, .my-side { color: #101820; background: var(--bib); font-weight: 700 }
h3 { justify-self: center; padding: 0.2em 0.7em; border-radius: 1em; font-size: 0.85rem; text-align: center }
.my-side { display: flex; gap: 0.6em; align-items: center; padding: 0.7em 1.3em; border-radius: 2em; font-size: 1.15rem }

ul { display: flex; flex-wrap: wrap; gap: 0.25rem 0; place-content: center; margin: 0; padding: 0 }
li { display: grid; width: 33%; min-height: 4.8rem; margin: 0; align-content: start; justify-items: center; text-align: center }
.shirt { width: 2.5rem; height: 2.5rem; fill: var(--bib); stroke: #0b2e1a; stroke-width: 0.8 }
.name { padding: 0.1em 0.35em; border-radius: 0.4em; font-size: 0.85rem; font-weight: 600; line-height: 1.2 }
.me .name { color: #101820; background: #fff }
.away .shirt { fill: none; stroke: var(--bib) }
small { color: inherit; font-size: 0.75rem }
button { margin-block: 0.25rem; padding-inline: 0.6em; font-size: 0.8rem }

/* On a phone the pitch stands upright, which leaves room for long names. */
@media (max-width: 36rem) {
  .pitch { grid-template: 1fr 1fr / minmax(0, 1fr) }
  .half { min-height: 0 }
  .half + .half { grid-template-rows: 1fr auto; padding-block: 1.25rem 0.75rem; border: var(--line); border-top: 0 }
  .half + .half h3 { order: 1 }
}
