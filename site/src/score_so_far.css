.score-so-far { margin: 0; font-weight: 600 }
