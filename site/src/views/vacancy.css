.vacancy { display: flex; flex-direction: column; padding: 0.9rem 0.75rem 0.75rem }

header {
  align-items: baseline;
  border-bottom: 1px solid var(--border);
  display: flex;
  gap: 0.5rem;
  padding-bottom: 0.6rem;
}

h3 { font-size: 1.1rem; font-weight: 700; margin: 0 }
h4 { margin: 0.75rem 0 0.15rem }
h4.level { color: var(--success) }
ol { list-style: none; margin: 0; padding: 0 }
.balance { font-size: 0.8rem; margin: 0.6rem 0 0 }
.nobody { margin: auto; padding: 1.5rem 0 }

.candidate { align-items: center; display: flex; flex-wrap: wrap; margin: 0; padding-block: 0.3rem; transition: opacity 0.15s }
.candidate div { display: grid; flex: 1; line-height: 1.25; margin-left: 0.45rem; min-width: 0 }
.candidate small { font-size: 0.75rem }
.candidate :global(.walk) { padding-left: 2.2rem }
.candidate button { flex: none; padding-inline: 0.5rem }

/* Without an outline, "Said no" would read as a fact about the person. */
.candidate .ghost {
  box-shadow: inset 0 0 0 1px var(--border);
  color: var(--muted-foreground);
  font-size: 0.75rem;
  margin-right: 0.25rem;
  padding-inline: 0.35rem;
}

.pick { background: var(--selected); color: var(--primary-text); font-weight: 700 }
.pick:hover { background: var(--borrowed); border-color: var(--borrowed); color: var(--navy) }

.would-go { opacity: 0.35 }
.would-go b { text-decoration: line-through }
