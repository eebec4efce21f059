.jump { flex: none; min-height: 2.5rem; border: 1px solid var(--input); border-radius: 2rem; background: var(--card) }

/* A full stack is taller than a phone, so this floats over the middle of it, clear of the handles
   and arrows. It stops short of the turn's buttons, where a near miss could spend a run. */
.floating { position: sticky; z-index: 2; top: 4rem; align-self: center; height: 2.5rem; margin-bottom: -3rem; box-shadow: 0 2px 8px #0004 }

/* With two columns, the talk is beside the stack (style.css). */
@media (min-width: 60rem) { .jump { display: none } }
