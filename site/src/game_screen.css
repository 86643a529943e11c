.game { display: flex; flex-wrap: wrap; gap: 1.25rem; align-items: start }
.game > div { flex: 3 1 32rem; min-width: 0 }
aside { flex: 1 1 17rem }

.no-sides {
  display: grid;
  gap: 0.75rem;
  justify-items: center;
  padding: 3.5rem 15%;
  border-radius: 1rem;
  font-weight: 600;
  text-align: center;
}
