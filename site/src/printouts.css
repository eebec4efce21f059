.printouts { display: grid; grid-template-columns: repeat(auto-fill, minmax(8.2rem, 1fr)); gap: 0.5rem }

/* This is green-bar paper, with the tractor holes down its edge. It stays light in the dark. */
.printout {
  padding: 0.4rem 0 0.5rem 0.6rem;
  border: 1px solid #cfd8c9;
  color: #1f2a20;
  background: radial-gradient(circle, #b9c3b3 0.11rem, transparent 0.13rem) 0 0.2rem / 0.6rem 0.8rem repeat-y, #fcfdf8;
  font: 0.8rem / 1.3 var(--typewriter);
  animation: feed 0.9s steps(12);
}

.printout :is(header, footer, p, li) { display: flex; align-items: center; justify-content: space-between; gap: 0.25rem; margin: 0; padding: 0.2rem 0.3rem }
.printout h3 { flex: none; margin: 0; color: inherit; font: inherit; font-weight: 700 }
.printout header { flex-wrap: wrap }
.printout small { color: #4f5d50; font-size: 0.72rem; overflow-wrap: anywhere }
.printout ol { margin: 0; padding: 0; list-style: none }
.printout li { flex-wrap: wrap; gap: 0 0.25rem }
.printout li:nth-child(odd) { background: #e1efdc }
.printout footer { flex-direction: column; gap: 0; padding-top: 0.35rem; border-top: 1px dashed #7c8a7c }
.printout footer strong { font-size: 1.5rem }
.exact { border-color: #2b7a4b; box-shadow: 0 0 0 1px #2b7a4b }
.exact footer :is(strong, small) { color: #1d6a3c; font-weight: 700 }
.symbol { margin-inline-end: auto; color: #4f5d50; font-size: 0.72rem }
.numbers { margin-inline-start: auto; white-space: nowrap }
.numbers.guessed { text-align: end; white-space: normal }
.miss { flex-basis: 100%; margin-top: 0.15rem; font-size: 0.72rem }
.printout .fit { justify-content: center; font-size: 0.72rem }
.miss, .does_not_fit { color: #a3260f; font-weight: 700 }
:is(.miss, .fit) :global(svg) { display: inline; flex: none; margin-inline-end: 0.2rem; vertical-align: -0.2em }
.hidden { color: #7c8a7c }
.unspent { display: grid; place-items: center; min-height: 7rem; margin: 0; border: 1px dashed var(--input); color: var(--muted-foreground); font: 0.8rem var(--typewriter) }

@keyframes feed { from { clip-path: inset(0 0 100% 0) } to { clip-path: inset(0) } }
@media (prefers-reduced-motion: reduce) { .printout { animation: none } }

/* A phone has room for just the next blank. */
@media (max-width: 40rem) { .unspent + .unspent { display: none } }
