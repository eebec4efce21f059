.worksheet { --gap: 0.6rem }
.score-so-far { margin: 0; font-weight: 600 }
.guesses { display: grid; grid-template-columns: repeat(auto-fill, minmax(min(14rem, 100%), 1fr)); align-items: start; gap: 0.3rem 0.9rem; margin: 0; padding: 0; list-style: none }
.guesses li { display: grid; grid-template-columns: auto minmax(0, 1fr); align-items: center; gap: 0 0.4rem; margin: 0 }
.guesses select { width: 100% }
.repeat { display: flex; grid-column: 2; align-items: center; gap: 0.25rem; font-size: 0.75rem }

/* A face-up card stays light in the dark. */
.marked-guess { display: grid; flex: none; max-width: 38%; justify-items: end; font-size: 0.75rem; line-height: 1.2; text-align: end }
.marked-guess b { display: flex; align-items: center; gap: 0.15rem; color: #a3260f }
.marked-guess i { display: block }
.marked-guess.right b { color: #1d6a3c }
.guess-total { margin: 0.4rem 0 0; font-weight: 600 }
