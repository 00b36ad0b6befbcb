@import "stet/look";

@palette { color: #1f5bd0 }

:root {
  --radius: 10px;
  --navy: #14284b;
  /* Yellow always means a substitute, and blue a regular player. */
  --borrowed: #ffd23f;
  --regular: light-dark(#24488a, #4a76c9);
  --page: light-dark(#f3f5f9, #101319);
  --page-width: 84rem;
  --gutter: clamp(1rem, 3vw, 2rem);
}

html, body { background: var(--page) }

.panel {
  background: var(--card);
  border: 1px solid var(--border);
  border-radius: 14px;
  padding: 1rem;
}

.eyebrow {
  color: var(--muted-foreground);
  font-size: 0.72rem;
  font-weight: 700;
  letter-spacing: 0.06em;
  text-transform: uppercase;
}

h1 { font-size: clamp(1.5rem, 4vw, 2rem); font-weight: 800; letter-spacing: -0.02em; margin: 0 }
.page-title { margin-bottom: 1.25rem }
