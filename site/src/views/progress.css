.progress { align-items: center; display: flex; flex-wrap: wrap; gap: 0.75rem 1rem; padding-block: 0.8rem }
.progress div { flex: 1 1 13rem }
h2 { font-size: 1.15rem; font-weight: 700; margin: 0 }
p { color: var(--muted-foreground); margin: 0.1rem 0 0 }
.no-referee { color: var(--foreground); font-weight: 600 }

.stuck { background: var(--destructive-soft); border-color: var(--destructive) }
.ready { background: var(--borrowed); border-color: transparent; color: var(--navy) }
.stuck p, .ready p, .ready h2 { color: inherit }
.ready button { background: var(--navy); color: white }
.ready > :global(svg) { height: 2.5rem; width: 2.5rem }

@media (prefers-reduced-motion: no-preference) {
  .ready > :global(svg) { animation: serve 0.7s ease-out }
}

@keyframes serve {
  from { transform: translate(-2rem, -1.5rem) rotate(-270deg) }
}
