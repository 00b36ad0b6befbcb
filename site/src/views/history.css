/* In a long season, laying out the days that are off the screen would take most of a second. */
.finished { contain-intrinsic-height: auto 14rem; content-visibility: auto; margin-bottom: 1rem }
.finished > p { margin: 0.25rem 0 0 }
h2 { font-size: 1.15rem; font-weight: 700; margin: 0 }

.teams { display: grid; gap: 0.75rem; grid-template-columns: repeat(auto-fill, minmax(min(18rem, 100%), 1fr)); margin-top: 0.75rem }
.teams:empty { display: none }

article { border: 1px solid var(--border); border-radius: var(--radius); display: flex; flex-direction: column; padding: 0.75rem }
h3 { font-size: 1rem; font-weight: 700; margin: 0 }
h3 span { font-weight: 400 }
ul { flex: 1; list-style: none; margin: 0.5rem 0; padding: 0 }
li { border-left: 4px solid var(--borrowed); margin: 0.25rem 0; padding-left: 0.5rem }
.unfilled { border-color: var(--border); color: var(--muted-foreground) }
article p { font-size: 0.85rem; margin: 0 }
