.status-bar {
  display: flex;
  flex-wrap: wrap;
  align-items: center;
  gap: 0.6rem 1.5rem;
  padding: 0.7rem 1rem;
  border: 1px solid var(--border);
  border-radius: var(--radius);
  background: var(--card);
  overflow-wrap: anywhere;
}

.my-turn { border-color: var(--primary-text); background: var(--selected) }
h2, p { margin: 0 }
h2 { font: 700 1.35rem / 1.3 var(--font-heading) }
.headline { flex: 1 1 18rem; min-width: 0 }
.news { color: var(--muted-foreground) }
button { max-width: 100%; white-space: normal }

/* A long message is cut short, but a name never is, since it may end in a number. */
.said :global(p) { overflow: hidden; text-overflow: ellipsis; white-space: nowrap }
.said :global(b) { display: inline-block; max-width: 100%; white-space: normal }

.turn-order { display: flex; flex-wrap: wrap; gap: 0.4rem; margin: 0; padding: 0; list-style: none }
.turn-order li { margin: 0; padding: 0.1rem 0.7rem; border: 2px solid var(--seat); border-radius: 1rem; font-size: 0.875rem }
.turn-order [aria-current] { color: #fff; background: var(--seat); font-weight: 600 }
.lamps { display: flex; align-items: center; gap: 0.35rem; font-weight: 600 }
.lamps span { margin-inline-start: 0.3rem }
.lamps i { width: 0.95rem; height: 0.95rem; border: 1px solid var(--input); border-radius: 50%; background: var(--muted) }
.lamps .lit { border-color: #b7791f; background: radial-gradient(circle at 35% 35%, #ffeeb0, #f2a516); box-shadow: 0 0 6px #f2a51699 }
