header { container-type: inline-size; grid-column: 1 / -1; display: flex; flex-wrap: wrap; align-items: center; gap: 3px 12px }
h1 { flex: 1; font-size: 1.8rem; font-style: italic; white-space: nowrap; color: var(--gold) }
small { color: var(--gold) }
.fewest { margin-inline-start: auto; padding-inline-start: 16px; white-space: nowrap }

@container (max-width: 58rem) {
  h1 { font-size: 1.25rem }
  .segmented button, .practice > :global(button) { padding-inline: 7px; font-size: 0.75rem }
}

/* Where one row is too short, the levels and Practice fill a second, which the levels keep from wrapping. */
@container (max-width: 44rem) {
  header::after { content: ""; flex-basis: 100% }
  .practice { order: 2; margin-inline-start: -6px }
  .segmented { order: 1; flex: 1; min-width: 0 }
  .segmented button { flex: auto; padding-inline: 0 }
}
