.guide { width: min(66rem, 100vw - 20px); max-width: none; background: var(--panel) }
header { display: flex; align-items: center; justify-content: space-between; gap: 12px }
.lessons { display: grid; grid-template-columns: repeat(auto-fit, minmax(16rem, 1fr)); gap: 24px; margin-block: 16px }
section { display: grid; gap: 10px; align-content: start; line-height: 1.45 }
.pair { display: grid; grid-template-columns: 1fr 1fr; gap: 8px }
figure { margin: 0; min-width: 0 }
figure :global(canvas) { border-radius: 12px; background: var(--night) }
figure canvas.hole { aspect-ratio: 1; object-fit: cover; background: #e8c58e }
figcaption { min-height: 2.6em; margin-top: 4px; font-size: 0.8rem; line-height: 1.3; text-align: center; color: var(--gold) }

.keys { display: flex; flex-wrap: wrap; gap: 6px 20px; padding-top: 12px; border-top: 1px solid var(--edge) }

/* A practice has four more keys, in no more height. */
.packed { row-gap: 2px; margin-top: -6px; padding-top: 6px }
.packed > :global(div) { padding-block: 0; border: 0 }

@media (hover: none) {
  .keys { display: none }
}
