.forecast { margin: 0; color: var(--muted-foreground) }
.forecast strong { color: var(--foreground); font-size: 1.1em }
