.rating {
  background: var(--secondary);
  border-radius: 50%;
  display: inline-grid;
  flex: none;
  font-weight: 700;
  height: 2em;
  place-items: center;
  width: 2em;
}

.picked { background: var(--borrowed); color: var(--navy); font-size: 1.5rem; font-weight: 800 }
