/* Only the names scroll, so that Cancel and any objection stay in view on a phone. */
.choosing { display: flex; flex-direction: column; gap: 0.75rem; max-height: min(33.5rem, 100dvh - 6rem) }
.choosing > * { margin: 0 }
ul { border-block: 1px solid var(--border); list-style: none; overflow-y: auto; padding: 0.25rem }
li { margin: 0 }

li button { align-items: center; border-radius: 6px; display: flex; gap: 0.5rem; justify-content: start; min-height: 2.75rem; padding-inline: 0.6rem; width: 100% }
li button:hover { background: var(--secondary) }
li button[aria-current="true"] { background: var(--selected) }
li :global(svg) { margin-inline-start: auto }

footer { display: flex; justify-content: end }
