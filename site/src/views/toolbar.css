header { grid-column: 1 / -1; display: flex; flex-wrap: wrap; align-items: center; gap: 6px 12px }
h1 { flex: 1; font-size: 1.8rem; font-style: italic; white-space: nowrap; color: var(--gold) }
.progress { font-variant-numeric: tabular-nums; color: #b9bff2 }
small { color: var(--gold) }

@media (max-width: 52rem) {
  h1 { font-size: 1.25rem }
  .progress { order: 1; flex: 1; font-size: 0.75rem; white-space: nowrap }
  .segmented { order: 2 }
  .segmented button { padding-inline: 7px; font-size: 0.75rem }
}
