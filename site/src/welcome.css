.welcome { display: grid; min-height: 100dvh }
.intro { display: grid; gap: 1.25rem; align-content: center; padding: clamp(1.5rem, 6vw, 5rem) }
h1 { max-width: 18ch; font-size: clamp(1.9rem, 4.2vw, 3.4rem); font-weight: 800; line-height: 1.1 }
ul { display: grid; gap: 0.75rem; margin: 0; padding: 0; font-size: 1.05rem }
li { display: grid; grid-template-columns: auto 1fr; gap: 0.75rem; align-items: center }
.way-in { align-self: center; padding: 1.5rem }

@media (min-width: 52rem) {
  .welcome { grid-template-columns: 6fr 5fr }
}
