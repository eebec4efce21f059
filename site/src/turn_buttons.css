.turn-buttons { display: grid; grid-template-columns: 1fr 1fr; gap: 0.5rem; padding-top: 0.3rem }
.plan p { margin: 0 }
.turn-buttons > button { min-height: 2.75rem }
.plan { display: flex; flex-wrap: wrap; grid-column: 1 / -1; align-items: center; justify-content: space-between; gap: 0 0.5rem; min-height: 1.8rem }
