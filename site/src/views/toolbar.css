header { container-type: inline-size; grid-column: 1 / -1; display: flex; flex-wrap: wrap; align-items: center; gap: 3px 12px }
h1 { flex: 1; font-size: 1.8rem; font-style: italic; white-space: nowrap; color: var(--gold) }
.progress { font-variant-numeric: tabular-nums; color: #b9bff2 }
small { color: var(--gold) }

@container (max-width: 58rem) {
  h1 { font-size: 1.25rem }
  .progress { font-size: 0.75rem; white-space: nowrap }
  .segmented button { padding-inline: 7px; font-size: 0.75rem }
}

/* Where one row is too short, the progress and the levels share a second. */
@container (max-width: 44rem) {
  header::after { content: ""; flex-basis: 100% }
  .progress { order: 1; flex: 1 }
  .segmented { order: 2 }
}
