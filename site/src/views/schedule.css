.days { display: grid; gap: 1.25rem; grid-template-columns: repeat(auto-fit, minmax(min(24rem, 100%), 1fr)) }
h2 { margin: 0 0 0.5rem }
h3 { grid-row: 1; margin: 0 }
h3:first-of-type { grid-column: 2 }
h3:last-of-type { grid-column: 3 }

.calendar { display: grid; gap: 0.5rem; grid-template: auto 35rem / auto 1fr 1fr }
.hours { display: grid; grid-area: 2 / 1; translate: 0 -0.6em }

/* There's a line for each of the five half hours. */
.gym {
  background: linear-gradient(var(--border) 1px, transparent 0) 0 0 / 100% 20%;
  grid-row: 2;
  position: relative;
}

article {
  background: var(--selected);
  border-radius: 8px;
  box-sizing: border-box;
  display: grid;
  gap: 0.2rem;
  inset-inline: 0;
  line-height: 1.2;
  padding: 0.4rem;
  position: absolute;
}

article small { font-size: 0.75rem }
button { align-content: center; background: var(--card); border-radius: 6px; display: grid; gap: 0; justify-content: start; padding: 0.2rem 0.5rem; text-align: start }
button:hover { box-shadow: 0 0 0 2px var(--primary) }

/* The words wrap on a phone, so each match needs more height to stay within its own time. */
@media (max-width: 28rem) {
  .calendar { grid-template-rows: auto 46rem }
}
