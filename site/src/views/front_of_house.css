.playbill { justify-content: space-between; gap: 5px }
.playbill > header { align-items: center; gap: 2px }
.playbill h2 { margin-inline-end: auto; line-height: 1.1 }
.playbill > header button { flex: none; padding-inline: 6px }
.title { color: var(--gold); font: italic 700 1.45rem/1.1 var(--font-heading); text-align: center; text-wrap: balance }
fieldset { display: grid; gap: 4px; margin: 0; padding: 0; border: 0 }
label { display: flex; align-items: center; gap: 9px; margin: 0; padding: 5px 10px; border: 1px solid transparent; border-radius: 8px; background: var(--well); cursor: pointer }
label:has(:checked) { border-color: var(--gold) }
.night, .best { display: grid; line-height: 1.25 }
.best { margin-inline-start: auto; text-align: end; white-space: nowrap }
small, .fine-print { color: var(--dim); font-size: 0.76rem; font-weight: 400 }
.actions { display: grid; grid-template-columns: auto 1fr; gap: 8px }
.start { min-height: 42px; font-size: 1.05rem; font-weight: 700 }
.fine-print { text-align: center }

.notice { position: absolute; inset: 11% 0 auto; z-index: 3; width: fit-content; max-width: 90%; margin: auto; padding: 0.6em 1.2em; border: 1px solid var(--gold); border-radius: 10px; background: #0e0c15ec; color: #fff; font-size: max(1.8cqw, 11px); line-height: 1.3; text-align: center }
.notice b { color: var(--gold) }
.premise { inset: auto 0 1.5%; max-width: 98%; padding: 0.3em 0.9em; font-size: max(1.7cqw, 10px) }
.paused { display: grid; justify-items: center; gap: 8px }
.share { display: flex; flex-basis: 100%; color: #6b4a0d }
