.heading { display: flex; align-items: start; justify-content: space-between; gap: 0.5rem }
.heading hgroup { margin: 0 }
.lines { display: grid; align-content: start; gap: 0.3rem; height: 14rem; overflow-y: auto }
.line { display: flex; align-items: baseline; justify-content: space-between; gap: 0.75rem; padding-inline: 0.6rem; color: var(--muted-foreground); font-size: 0.8125rem }
.line small { flex: none; color: var(--muted-foreground) }
.speech { padding-block: 0.3rem; border-radius: var(--radius); color: var(--foreground); background: var(--secondary); font-size: inherit }
p { min-width: 0; margin: 0; overflow-wrap: anywhere }
form { flex-wrap: nowrap; align-items: start }
.message { flex: 1; min-width: 0 }
.message input { width: 100% }
