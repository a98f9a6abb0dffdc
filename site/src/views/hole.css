figure { position: relative; margin: 0; overflow: hidden; border-radius: 16px; background: var(--panel) }
.overlay { position: absolute; inset: 0 }
button { position: absolute; inset: 10px auto auto 10px }
figcaption { padding: 7px 16px; font-size: 0.9rem; text-align: center; color: var(--caption) }

@media (max-width: 52rem) {
  figcaption { padding: 4px 8px; font-size: 0.72rem }
}
