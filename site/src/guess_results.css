/* A face-up card stays light in the dark. */
.guess-result { display: grid; flex: none; max-width: 38%; justify-items: end; font-size: 0.75rem; line-height: 1.2; text-align: end }
.guess-result b { display: flex; align-items: center; gap: 0.15rem; color: #a3260f }
.guess-result i { display: block }
.guess-result.right b { color: #1d6a3c }
.round-score { margin: 0.4rem 0 0; font-weight: 600 }
