.run-fits { display: flex; flex-wrap: wrap; gap: 0.2rem 1.25rem; margin: 0; padding: 0.6rem 0 0; border-top: 1px solid var(--border); list-style: none }
.run-fits li { display: flex; gap: 0.3rem; margin: 0 }
.run-fits :global(svg) { flex: none; margin-top: 0.2em }
.run-fits b { font-weight: 600 }
.run-fits small { display: block; color: inherit }
