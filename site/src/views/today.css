.today {
  align-items: center;
  border-bottom: 1px solid var(--border);
  display: flex;
  gap: 0.5rem;
  margin: -0.75rem 0 1.25rem;
  padding-bottom: 0.75rem;
}

p { flex: 1; font-weight: 700; margin: 0 }
button { background: var(--selected); color: var(--primary-text); font-weight: 700 }
