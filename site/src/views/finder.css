header {
  align-items: end;
  display: flex;
  flex-wrap: wrap;
  gap: 1rem;
  justify-content: space-between;
  margin-bottom: 1.25rem;
}

h1 span { color: var(--muted-foreground); font-weight: 400 }

.facts {
  color: var(--muted-foreground);
  display: flex;
  flex-wrap: wrap;
  gap: 0.4rem 1.1rem;
  list-style: none;
  margin: 0.5rem 0 0;
  padding: 0;
}

.facts li { align-items: center; display: flex; gap: 0.35rem; margin: 0 }
.facts button { box-shadow: inset 0 0 0 1px var(--border); flex: none }

.countdown {
  background: var(--regular);
  border-radius: 1rem;
  color: white;
  font-weight: 600;
  padding: 0.1rem 0.7rem;
}

.finder { align-items: start; display: grid; gap: 1.25rem; grid-template-columns: 21rem minmax(0, 1fr) }

.vacancies { display: grid; gap: 0.75rem; grid-template-columns: repeat(auto-fill, minmax(16rem, 1fr)) }
.vacancies:empty { display: none }

@media (min-width: 46.1rem) and (min-height: 38rem) {
  .finder > section { position: sticky; top: 1rem }
}

@media (max-width: 46rem) {
  .finder { grid-template-columns: minmax(0, 1fr) }
  label { width: 100% }
}
