.permalink { color: inherit; font-size: 0.84rem; text-decoration: underline }
.receipt { color: var(--good); font-size: 0.82rem; line-height: 1.25 }
.warning { color: var(--close) }
.clash { display: flex; align-items: center; justify-content: space-between; gap: 8px }
.clash button { flex: none }
