.stack-panel { display: grid; gap: 0.5rem; padding: 0.9rem; border: 1px solid var(--border); border-radius: var(--radius); background: var(--card) }
.pile { display: grid; gap: 0.3rem; margin: 0; padding: 0; list-style: none }

.stack-end {
  display: flex;
  align-items: center;
  justify-content: space-between;
  padding: 0.35rem 0.9rem;
  border-radius: 0.3rem;
  color: #dfe5ea;
  background: #26323d;
}

.stack-end strong { color: #ffc457; font: 700 1.5rem / 1.3 var(--typewriter) }
