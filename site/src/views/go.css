/* The bar's size never changes, so the faders stay under the hand. A long warning grows upward. */
.go-bar { display: grid; grid-template: 48px / 96px minmax(0, 1fr); gap: 6px }
button { position: relative; align-self: end; height: auto; min-height: 100%; font-variant-numeric: tabular-nums; white-space: nowrap }
.save { padding: 0; font-size: 0.84rem }
.go { display: flex; align-items: center; justify-content: center; gap: 8px; padding: 0 8px; border-radius: 8px; background: var(--good); color: var(--night); cursor: pointer }
.go b { font-size: 1.15rem }
.go small { color: inherit; font-size: 0.8rem; font-weight: 700; line-height: 1.1; text-align: start; white-space: normal }
.go .many { font-size: 0.62rem }
.will-ring { background: var(--bad) }
.go:disabled { background: var(--well); color: var(--dim); opacity: 1; cursor: default }

/* A finger has to land on the button itself, since it isn't heard lifting from a warning that has gone. */
.go small { pointer-events: none }

@media (max-width: 860px) {
  .go-bar { grid-template: 34px / 84px minmax(0, 1fr); gap: 4px }
  .save { font-size: 0.78rem }
}
