.next-game { display: flex; flex-wrap: wrap; gap: 1rem }
.next-game > :global(.card) { flex: 1 1 18rem }

.hero {
  position: relative;
  display: grid;
  flex: 3 1 26rem;
  gap: 0.4rem;
  align-content: center;
  padding: clamp(1.25rem, 4vw, 2.5rem);
  overflow: hidden;
  border-radius: 1rem;
}

/* The center circle. */
.hero::after {
  content: "";
  position: absolute;
  inset-block-start: calc(50% - 7rem);
  inset-inline-end: -7rem;
  width: 14rem;
  height: 14rem;
  border: 3px solid #fff3;
  border-radius: 50%;
  pointer-events: none;
}
.hero h2 { font-size: clamp(1.8rem, 5vw, 2.8rem); font-weight: 800; line-height: 1.1 }
.hero .where { font-size: 1.15rem }
.hero .row { --gap: 1rem 1.5rem; margin-top: 1rem }
.hero h2 a { color: inherit; text-decoration: none }
.hero .row a { display: flex; gap: 0.5rem; align-items: center; color: inherit; font-weight: 600; text-decoration: underline }
