.walk { color: var(--warning); flex-basis: 100%; font-size: 0.75rem; font-weight: 600; margin: 0 }
