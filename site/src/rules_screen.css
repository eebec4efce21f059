.primer { display: grid; grid-template-columns: minmax(0, 1fr); align-items: start; gap: 2rem 4rem }
.steps { display: grid; gap: 1.4rem; margin: 0; padding: 0; list-style: none; counter-reset: step }
.steps li { position: relative; margin: 0; padding-inline-start: 3rem; counter-increment: step }

.steps li::before {
  content: counter(step);
  position: absolute;
  inset-inline-start: 0;
  display: grid;
  place-items: center;
  width: 2.1rem;
  height: 2.1rem;
  border-radius: 0.3rem;
  color: #ffc457;
  background: #26323d;
  font: 700 1.1rem var(--typewriter);
}

h2 { margin: 0; font: 700 1.25rem / 1.5 var(--font-heading) }
p { margin: 0; color: var(--muted-foreground); font-size: 1rem }

@media (min-width: 56rem) { .primer { grid-template-columns: minmax(0, 1fr) 27rem } }
