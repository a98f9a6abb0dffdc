header { display: flex; align-items: center; justify-content: space-between; gap: 8px; min-height: 2rem }
.flip { flex: none }

.turns { display: grid; grid-template-columns: 1fr 1fr; gap: 10px }
.turns button { height: 3.2rem; font-size: 1.05rem }
.turns button:enabled { border-color: var(--gold); background: #ffcf5a1f; color: var(--gold) }
.turns button:enabled:hover { background: #ffcf5a40 }
.turns :global(svg) { width: 1.5rem; height: 1.5rem }

.finding { display: grid; grid-template-columns: 4.8rem 1fr; align-items: start; line-height: 1.3 }
.finding strong { display: flex; align-items: center; gap: 4px; color: var(--bad) }
.finding.right strong { color: var(--good) }

.mark { color: var(--gold) }
footer { display: flex; align-items: center; justify-content: space-between; gap: 12px; margin-top: auto }
footer button { flex: none; margin-inline-start: auto }

@media (max-width: 24rem) {
  .turns button { padding-inline: 6px; font-size: 0.95rem }
}
