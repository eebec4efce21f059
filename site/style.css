@import "stet/look";

/* The blue of an old machine room. A view's own styles are in the .css file beside it. */
@palette { color: #1f4e79; gray: warm }

:root {
  --font-heading: "Iowan Old Style", "Palatino Linotype", Palatino, Georgia, serif;
  --typewriter: ui-monospace, "SF Mono", Menlo, Consolas, "DejaVu Sans Mono", monospace;
  --background: light-dark(#faf7f0, #171512);
}

/* Each seat has a color, which is dark enough for white letters. */
.seat-0 { --seat: #2563a8 }
.seat-1 { --seat: #b8432c }
.seat-2 { --seat: #2b7a4b }
.seat-3 { --seat: #7d4bb0 }
.seat-4 { --seat: #8f6300 }

/* A round needs more width than the look gives a page, so the bar and the other screens match it. */
.shell > header { padding-inline: max(1rem, (100% - 76rem) / 2) }
.shell > .flow:not(.narrow) { max-width: 78rem; padding-inline: 1rem }
.brand { font-family: var(--font-heading) }
.faces { display: flex; gap: 0.25rem }

/* A number that rests on a guess. */
.guessed { font-style: italic; text-decoration: underline dotted; text-underline-offset: 0.2em }

/* These may hold a long name, and the number at its end has to show. */
dialog, hgroup, h2 { overflow-wrap: anywhere }

.room { display: grid; grid-template-columns: minmax(0, 1fr); align-content: start; gap: 1rem; width: 100%; max-width: 78rem; margin-inline: auto; padding: 1.25rem 1rem 3rem }
.room > header { display: flex; flex-wrap: wrap; align-items: center; justify-content: space-between; gap: 0.5rem 1rem }
.room h1 { overflow-wrap: anywhere }
.play-area { display: grid; grid-template-columns: minmax(0, 1fr); align-items: start; gap: 1rem }
.jump-target { scroll-margin-top: 3.75rem }
.company { display: flex; flex-wrap: wrap; gap: 1rem }
.company > * { flex: 1 1 16rem; align-content: start; min-width: 0 }
.company > :first-child { flex: 3 1 22rem }

@media (min-width: 60rem) {
  .play-area { grid-template-columns: 28rem minmax(0, 1fr) }

  /* The scratch order comes right under the stack, and the talk right under the panels. */
  .play-area:has(> .company) { grid-template-areas: "stack panels" "stack company"; grid-template-rows: auto 1fr }
  .play-area:has(> .scratch) { grid-template-areas: "stack panels" "scratch panels" "scratch company"; grid-template-rows: auto auto 1fr }
  .play-area:has(> .company) > :first-child { grid-area: stack }
  .play-area > .panels { grid-area: panels }
  .play-area > .scratch { grid-area: scratch }
  .play-area > .company { grid-area: company }
}

.sign-in { width: 100%; max-width: 24rem; margin-inline: auto }
.sign-in button { width: 100% }
.signed-out { visibility: hidden }
.sign-in-again { width: 26rem; border: 0; background: none; box-shadow: none }
.sign-in-again[open] { display: grid; gap: 1rem }
.sign-in-again > .row { order: -1 }
.sign-in-again::backdrop { background: var(--background) }
fieldset[name=code] { display: contents }
