/* A card is paper, so its face is the same manila in the dark. */
.punched-card {
  display: flex;
  flex: 1;
  align-items: center;
  gap: 0.7rem;
  min-width: 0;
  min-height: 3.4rem;
  padding: 0.3rem 0.6rem 0.3rem 1.6rem;
  border-radius: 0.3rem;
  clip-path: polygon(0.7rem 0, 100% 0, 100% 100%, 0 100%, 0 0.9rem);
  color: var(--foreground);
  background:
    repeating-linear-gradient(135deg, transparent 0 7px, color-mix(in srgb, var(--seat) 9%, transparent) 7px 8px),
    color-mix(in srgb, var(--seat) 17%, var(--card));
}

.face-up { color: #33290f; background: #f1dfae; box-shadow: inset 0 -3px var(--seat) }
.words { display: grid; flex: 1 1 auto; min-width: 3rem; line-height: 1.25 }
.punched-card:not(.face-up) .words { flex-basis: 0 }
.words strong { font-family: var(--typewriter); font-size: 1rem; letter-spacing: -0.02em }
.words small { min-width: 0; color: inherit; overflow-wrap: anywhere }
.shortened { display: inline-block; max-width: 100%; overflow: hidden; text-overflow: ellipsis; vertical-align: bottom; white-space: nowrap }
.holes { flex: 0 1000 6.2rem; min-width: 0; height: 2.4rem; fill: #4d3f1b }
.punched-card:has(:global(.flag), :global(.guess-result)) .holes { display: none }
.holes line { stroke: #cdb77b; stroke-width: 1.5; stroke-dasharray: 2.5 3.5 }

.letter {
  display: inline-grid;
  flex: none;
  place-items: center;
  width: 1.75em;
  height: 1.75em;
  border-radius: 0.25em;
  color: #fff;
  background: var(--seat);
  font-family: var(--typewriter);
  font-weight: 700;
  line-height: 1;
}

/* On a phone, the words need the room more than the holes do. */
@media (max-width: 30rem) { .punched-card:has(:global(.arrows)) .holes { display: none } }

/* A small phone has no room for a flag between the words and the arrows, so it goes under the words. */
@media (max-width: 25rem) {
  .face-up:has(:global(.flag)) { display: grid; grid-template: "letter words arrows" "letter flag arrows" / auto minmax(0, 1fr) auto; row-gap: 0.15rem; padding-bottom: 0.5rem }
  .face-up > .letter { grid-area: letter }
  .face-up > .words { grid-area: words }
  .face-up > :global(.flag) { grid-area: flag; justify-self: start }
  .face-up > :global(.arrows) { grid-area: arrows }
}
