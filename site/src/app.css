.masthead { background: var(--navy); color: white }

.bar, main {
  box-sizing: border-box;
  margin-inline: auto;
  max-width: var(--page-width);
  padding-inline: var(--gutter);
}

.bar { align-items: center; background: none; display: flex; flex-wrap: wrap; gap: 0 2rem; min-height: 3.5rem }
.name { align-items: center; display: flex; font-size: 1.1rem; font-weight: 700; gap: 0.5rem; margin: 0 }
.name :global(svg) { color: var(--borrowed); height: 1.6rem; width: 1.6rem }
.tools { display: flex; gap: 0.25rem; margin-left: auto }

main { padding-block: 1.5rem 4rem }
footer { font-size: 0.8rem; margin-top: 2rem; text-align: center }

nav :global([role="tablist"]) { border: 0; box-shadow: none; margin: 0 }
nav :global([role="tab"]) { min-height: 3.5rem }

@media (max-width: 54rem) {
  .bar { column-gap: 0; padding-top: 0.5rem }
  nav { order: 1; width: 100% }
  nav :global([role="tab"]) { min-height: 2.75rem }
}
