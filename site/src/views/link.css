.permalink { color: inherit; font-size: 0.84rem; text-decoration: underline }
.receipt { color: var(--good); font-size: 0.82rem; line-height: 1.25 }
.warning { color: var(--close) }
