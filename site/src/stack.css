.stack-panel { display: grid; grid-template-columns: minmax(0, 1fr); gap: 0.5rem; padding: 0.9rem; border: 1px solid var(--border); border-radius: var(--radius); background: var(--card) }
.deck { display: flex; flex-direction: column; gap: 0.5rem }
.pile { display: grid; grid-template-columns: minmax(0, 1fr); gap: 0.3rem; margin: 0; padding: 0; list-style: none }
.pile :global(.sortable-row) { position: relative; margin: 0; padding: 0; border: 0; background: none; box-shadow: none }

/* The handle lies over the card's left end, so that it can be picked up by its letter. */
.pile :global(.sortable-handle) {
  position: absolute;
  z-index: 1;
  inset: 0 auto 0 0;
  width: 3.6rem;
  height: auto;
  margin: 0;
  padding: 1.1rem 2.4rem 1.2rem 0.45rem;
  background: radial-gradient(circle, #6b592b 1.2px, transparent 1.6px) 0 0 / 5px 5px space content-box;
}

.pile :global(.sortable-row:not(:has(.arrows)) .sortable-handle) { display: none }

.stack-panel > *, .stack-end { margin: 0 }

.stack-end {
  display: flex;
  align-items: center;
  justify-content: space-between;
  padding: 0.35rem 0.9rem;
  border-radius: 0.3rem;
  color: #dfe5ea;
  background: #26323d;
}

.stack-end strong { color: #ffc457; font: 700 1.5rem / 1.3 var(--typewriter) }

.arrows { display: flex; flex: none; gap: 0.25rem }
.arrows button { width: 2.2rem; min-height: 2.2rem; padding: 0; border-color: #b59f63; color: #33290f; background: #fbf3d9 }
