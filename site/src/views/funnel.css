hgroup { margin-bottom: 0.6rem }
details { border: 0; margin: 0; padding: 0 }

summary { align-items: center; border-radius: 6px; display: flex; font-weight: 400; gap: 0.6rem; padding: 0.3rem 0.4rem }
summary:hover { background: var(--secondary) }
summary b { flex: none; font-variant-numeric: tabular-nums; text-align: end; width: 1.3rem }
.title { flex: 0 0 11rem }
.offered .title { font-weight: 700 }

.dots { display: flex; flex: 1; flex-wrap: wrap; gap: 0.3em }
.dots i { background: var(--input); border-radius: 50%; height: 1em; opacity: 0.5; width: 1em }
.offered .dots i { background: var(--borrowed); box-shadow: inset 0 0 0 1px #0003; opacity: 1 }

ul {
  display: grid;
  gap: 0.6rem;
  grid-template-columns: repeat(auto-fill, minmax(13rem, 1fr));
  list-style: none;
  margin: 0;
  padding: 0.4rem 0.4rem 1rem 1.2rem;
}

li { align-items: center; display: flex; gap: 0.5rem; margin: 0 }
li div { display: grid; justify-items: start; line-height: 1.25 }
li button { font-size: 0.8rem }

@media (max-width: 46rem) {
  .dots { font-size: 0.4rem }
}
