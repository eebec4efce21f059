.trays { display: grid; grid-template-columns: repeat(auto-fit, minmax(13rem, 1fr)); gap: 0.75rem }

.trays button {
  display: grid;
  align-content: start;
  justify-content: start;
  gap: 0.2rem;
  padding: 0.8rem 1rem;
  border: 2px solid var(--border);
  border-radius: var(--radius);
  text-align: start;
  white-space: normal;
}

.trays button[aria-pressed="true"] { border-color: var(--primary-text); background: var(--selected) }
.trays strong { font-family: var(--font-heading); font-size: 1.15rem }
.level { color: var(--primary-text); font-size: 0.75rem; font-weight: 600; letter-spacing: 0.08em; text-transform: uppercase }
