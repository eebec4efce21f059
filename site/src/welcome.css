.welcome { display: grid; grid-template-columns: minmax(0, 1fr); gap: 3rem; max-width: 68rem; margin-inline: auto; padding: clamp(1.5rem, 5vw, 4rem) 1rem }
.hero { display: grid; grid-template-columns: minmax(0, 1fr); align-items: center; gap: 1.5rem 4rem; padding-bottom: 3rem; border-bottom: 1px dashed var(--input) }
.hero > :global(.sign-in) { max-width: none }
.kicker { margin: 0; color: var(--primary-text); font: 700 0.8rem var(--typewriter); letter-spacing: 0.06em; text-transform: uppercase }
h1 { margin: 0.5rem 0 1rem; font-size: clamp(2.4rem, 6vw, 4.2rem); line-height: 1.05 }
.pitch { color: var(--muted-foreground); font-size: 1.15rem }

@media (min-width: 56rem) { .hero { grid-template-columns: minmax(0, 1fr) 27rem } }
