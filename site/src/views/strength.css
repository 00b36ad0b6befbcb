dl { display: flex; gap: 1.5rem; margin: 0 }
dl div { display: block }
dl div:first-child { flex: 1 }
dt { align-items: center; display: flex; gap: 0.35rem }
dt i { height: 0.9rem }
dd { font-size: 1.6rem; font-variant-numeric: tabular-nums; line-height: 1.2; margin: 0 }
.total { font-weight: 800 }

.usual { border-left: 2px dotted var(--foreground) }
.cap { border-left: 3px solid var(--destructive) }

.gauge { background: var(--accent); border-radius: 4px; display: flex; height: 1.25rem; position: relative }
.gauge i { inset-block: -0.3rem; position: absolute }

.gauge span {
  background: var(--regular);
  border-radius: 4px;
  box-shadow: inset 0 0 0 1px var(--card);
  transition: width 0.25s;
}

.gauge .borrowed { background: var(--borrowed) }
