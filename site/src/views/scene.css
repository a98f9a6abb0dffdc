.scene { position: relative; container-type: inline-size; overflow: hidden; border-radius: 16px }
.actors { position: absolute; inset: 0 }

.progress { font-size: 0.9rem; font-variant-numeric: tabular-nums; color: var(--caption) }
.meadow > .progress { position: absolute; inset: 0 0 auto auto; padding: 0.3em 1em; border-radius: 0 0 0 1em; background: #14172bd9 }

.elm { background: var(--panel) }
.picture { position: relative }
footer { display: flex; align-items: center; justify-content: space-between; gap: 8px; padding: 6px 16px }
footer h3 { color: var(--gold) }

.speech {
  position: absolute;
  inset: auto 36% 56% auto;
  max-width: 58%;
  padding: 0.55em 0.9em;
  border-radius: 1em;
  background: #fffaf0;
  font: italic max(0.72rem, 2.45cqw) / 1.25 var(--font-heading);
  color: #2c2352;
}

.speech::after {
  content: "";
  position: absolute;
  inset: calc(100% - 1px) 0.9em auto auto;
  width: 1.2em;
  height: 1em;
  background: inherit;
  clip-path: polygon(0 0, 80% 0, 100% 100%);
}

.elm .speech { inset: auto 44% 60% auto; max-width: 53% }
.free { inset: auto 46% 62% auto; max-width: 52% }

@container (max-width: 30rem) {
  .progress { font-size: 0.72rem }
  .meadow > .progress { padding: 0 0.8em }
  .elm .speech { bottom: 53% }
  footer { padding: 4px 6px 6px 10px }
  footer button { padding-inline: 7px; font-size: 0.75rem }
  .speech { max-width: 62%; padding: 0.4em 0.7em; font-size: 3.1cqw }
}
