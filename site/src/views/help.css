.help { width: min(620px, 94vw); max-width: none; border: 1px solid var(--edge); background: var(--panel) }
.help > * + * { margin-top: 14px }
h2 { outline: none; color: var(--gold); font-size: 1.6rem }
dl { display: block }
dt { color: var(--gold); font-weight: 700 }
dd { margin: 0 0 10px }
.keyboard { grid-template-columns: 1.2fr repeat(6, 1fr); padding: 10px; border-radius: 9px; background: var(--well) }
.column { display: grid; grid-auto-rows: 26px; place-items: center }
.column:first-child { justify-items: start; color: var(--dim) }
.column b { color: var(--actor); font-size: 0.84rem }

@media (min-width: 641px) { .keyboard { display: grid } }
