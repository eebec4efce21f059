.flag-panel { display: flex; flex-flow: row wrap; align-items: center; gap: 0.6rem 1.25rem; padding-block: 0.8rem }
.flag-panel hgroup { flex: 1 1 14rem; margin: 0 }
.flag-panel :is(h2, p) { margin: 0 }
.choice { display: flex; align-items: center; gap: 0.4rem; margin: 0 }
.choice [aria-pressed="true"] { color: var(--primary-foreground); background: var(--primary) }

.flag {
  display: inline-flex;
  flex: none;
  align-items: center;
  gap: 0.15rem;
  padding: 0.15rem 0.5rem 0.15rem 0.3rem;
  border-radius: 1rem;
  color: #fff;
  background: var(--seat);
  font-size: 0.75rem;
  font-weight: 600;
}
