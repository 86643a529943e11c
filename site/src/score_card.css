.score-card { align-items: center; justify-items: center; text-align: center }
.score-card > * { align-self: center }
.row { justify-content: center }
.pair { width: 14rem; margin-inline: auto }
label { justify-content: stretch; grid-template-columns: minmax(0, 1fr) }
input { height: 4rem; border-bottom: 6px solid var(--bib); font-size: 2rem; font-weight: 800; text-align: center }
