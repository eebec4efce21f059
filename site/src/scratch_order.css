.scratch { --gap: 0.5rem }
.scratch-start, .scratch-cards { margin: 0 }
.scratch-start { display: flex; justify-content: space-between; padding-inline: 0.5rem }
.scratch-start strong, .after { font-family: var(--typewriter) }
.scratch-cards { display: grid; grid-template-columns: minmax(0, 1fr); gap: 0.2rem; padding: 0 }
.scratch-cards :global(.sortable-row) { gap: 0.2rem; margin: 0; padding: 0 0.5rem 0 0 }
.scratch-card { display: flex; flex: 1; align-items: center; gap: 0.4rem; min-width: 0; min-height: 2.4rem }
.says { flex: 1; min-width: 0; line-height: 1.15 }
.after { flex: none; white-space: nowrap }
