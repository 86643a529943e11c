.scoreboard { display: grid; grid-template-columns: 1fr auto 1fr; gap: 0.8rem; align-items: center; font-weight: 600; overflow-wrap: normal }
.scoreboard > :first-child { text-align: end }
.scoreboard > :last-child { text-align: start }
.scoreboard .goals { font-size: clamp(1.8rem, 7vw, 2.6rem) }

.goals { display: inline-flex; flex: none; gap: 0.25em; align-items: center }
b { min-width: 1.7em; border-radius: 0.3em; color: #101820; background: var(--bib); font-weight: 800; line-height: 1.7; text-align: center }

.form { display: inline-flex; gap: 3px; align-items: end; height: 1.1rem; vertical-align: middle }
.form > span { position: relative; width: 0.55rem; border-radius: 2px }
.won { height: 100%; background: var(--primary) }
.drawn { height: 55%; background: var(--muted-foreground) }
.lost { height: 20%; background: var(--destructive) }
