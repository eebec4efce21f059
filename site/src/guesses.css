.worksheet { --gap: 0.6rem }
.guesses { display: grid; grid-template-columns: repeat(auto-fill, minmax(min(14rem, 100%), 1fr)); align-items: start; gap: 0.3rem 0.9rem; margin: 0; padding: 0; list-style: none }
.guesses li { display: grid; grid-template-columns: auto minmax(0, 1fr); align-items: center; gap: 0 0.4rem; margin: 0 }
.guesses select { width: 100% }
.repeat { display: flex; grid-column: 2; align-items: center; gap: 0.25rem; font-size: 0.75rem }
