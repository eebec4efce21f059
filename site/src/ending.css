.ending { display: flex; align-items: center; gap: 1rem; padding: 1rem 1.25rem; border: 1px solid var(--border); border-radius: var(--radius); background: var(--card) }
.ending > :global(svg) { flex: none; width: 2.4rem; height: 2.4rem }
h2 { margin: 0; font: 700 1.6rem / 1.25 var(--font-heading) }
p { margin: 0.2rem 0 0 }
.won { border-color: var(--success); color: var(--success); background: var(--success-soft) }
.lost { border-color: var(--warning); color: var(--warning); background: var(--warning-soft) }
