.floor { background: #17707d; border-radius: 10px; padding: 0.8rem 1rem 1rem }

.net {
  --cord: #ffffff70 0 1px, transparent 1px 6px;
  background: repeating-linear-gradient(0deg, var(--cord)), repeating-linear-gradient(90deg, var(--cord));
  border-inline: 4px solid var(--navy);
  border-top: 4px solid white;
  height: 1.5rem;
  margin-inline: -0.5rem;
}

/* The white stripe is the attack line, between the front row and the back. */
.court {
  background: linear-gradient(#ad4317 calc(50% - 1px), white 0 calc(50% + 1px), #bf511d 0);
  border: 3px solid white;
  display: grid;
  grid-template-columns: repeat(3, minmax(0, 1fr));
}

.player {
  color: white;
  cursor: pointer;
  display: flex;
  flex-direction: column;
  align-items: center;
  gap: 0;
  line-height: 1.25;
  padding: 1.1rem 0 0.8rem;
  position: relative;
}

.player:hover { background: #ffffff1c }
.player:has(:focus-visible) { outline: 3px solid white; outline-offset: -6px }
.player input { inset: 0.85rem auto auto calc(50% + 0.8rem); margin: 0; position: absolute; z-index: 1 }

.shirt {
  background: #24488a;
  border: 2px solid white;
  border-radius: 50%;
  box-shadow: 0 3px 6px #0005;
  display: grid;
  font-size: 1.35rem;
  font-weight: 800;
  height: 3.2rem;
  margin-bottom: 0.35rem;
  place-items: center;
  width: 3.2rem;
}

.role { font-size: 0.75rem; font-weight: 400 }
.vacant .shirt { background: none; border-style: dashed; box-shadow: none; font-weight: 400 }
.vacant b { text-decoration: line-through }
.borrowed .shirt { background: var(--borrowed); color: var(--navy) }

@media (prefers-reduced-motion: no-preference) {
  .borrowed .shirt { animation: run-on 0.3s ease-out }
}

@keyframes run-on {
  from { opacity: 0; transform: translateY(0.8rem) scale(0.6) }
}
