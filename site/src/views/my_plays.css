.plays { width: min(440px, 94vw); max-width: none; border: 1px solid var(--edge); background: var(--panel) }
header { display: flex; flex-direction: row; align-items: center; justify-content: space-between; gap: 12px }
h2 { outline: none; color: var(--gold); font-size: 1.6rem }
ul { display: grid; gap: 6px; padding: 0; list-style: none }
li { margin: 0 }
li button { display: grid; justify-content: start; gap: 0; width: 100%; padding: 7px 10px; border: 1px solid var(--edge); border-radius: 8px; background: var(--well); line-height: 1.3; text-align: start; cursor: pointer }
li button:hover { border-color: var(--gold) }
b { font: italic 700 1.05rem/1.3 var(--font-heading) }
small { color: var(--dim) }
