.tick {
  display: inline-flex;
  flex: none;
  gap: 0.6em;
  align-items: center;
  padding: 0.55em 1em;
  border: 1px solid var(--border);
  border-radius: 2em;
  color: var(--foreground);
  background: var(--card);
  font-size: 0.9rem;
  font-weight: 600;
  cursor: pointer;
}
.tick input { width: 1.25em; height: 1.25em; margin: 0 }
.tick:has(:checked) { border-color: var(--primary); color: var(--primary-text) }
.tick.large { padding: 0.7em 1.3em; font-size: 1.15rem }

ul {
  display: grid;
  grid-template-columns: repeat(auto-fill, minmax(13rem, 1fr));
  gap: 0.6rem 1.5rem;
  margin: 0;
  padding: 0;
}
ul:not(:has(li)) { display: none }
li { display: flex; gap: 0.6rem; align-items: center; min-height: 2.4rem; margin: 0 }
li > div { flex: 1; min-width: 0; line-height: 1.2 }
small { display: block }
li a { color: inherit }
li a:not(:hover) { text-decoration: none }
