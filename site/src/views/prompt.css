.prompt { min-height: 0 }
h2, .count { white-space: nowrap }
h2 { overflow: hidden; text-overflow: ellipsis }
.count { font-variant-numeric: tabular-nums }
.progress { height: 3px; border-radius: 2px; background: var(--edge) }
.progress div { height: 100%; border-radius: 2px; background: var(--gold) }

/* The list takes whatever height the stage beside it leaves, and fades out at its foot. */
ol { flex: 1 1 0; min-height: 0; padding: 0; overflow: hidden; list-style: none; mask-image: linear-gradient(#000 88%, transparent) }
.entry { margin: 0 0 5px; padding: 4px 9px 5px; border-left: 4px solid var(--actor); border-radius: 3px 7px 7px 3px; background: var(--well) }
.who { display: flex; align-items: center; justify-content: space-between; min-height: 20px; font-size: 0.82rem }
.who b { color: var(--actor) }
.cue-mark { margin-inline: 8px auto; padding: 0 6px; border: 1px solid; border-radius: 4px; color: var(--gold); font-size: 0.74rem; font-weight: 700; line-height: 16px; white-space: nowrap }
.cue-mark.fired { color: var(--dim) }
.who em { padding: 0 8px; border-radius: 10px; color: var(--night); font-style: normal; font-weight: 700 }
.direction-whisper { background: #bfe3ff }
.direction-shout { background: #ffb347; text-transform: uppercase }
.surprise { background: var(--bad) }
.words { color: var(--dim); font: 0.98rem/1.25 var(--font-heading) }
.entry:first-child .words { color: #d9d3e8; font-size: 1.15rem }
.begun { background: color-mix(in srgb, var(--actor) 16%, var(--well)) }
.sounding { color: #fff; text-decoration: underline }
.heard { color: var(--good) }
.lost { color: var(--bad); text-decoration: line-through }

.clarity { --tone: var(--bad) }
.clear { --tone: var(--good) }
.verdict { display: flex; justify-content: space-between; color: var(--dim); font-size: 0.82rem; font-variant-numeric: tabular-nums; white-space: nowrap }
.verdict b { color: var(--tone) }
.gauge { position: relative; height: 10px; margin-top: 3px; border-radius: 5px; background: var(--well) }
.gauge div { height: 100%; border-radius: 5px; background: var(--tone); transition: width 0.12s }
.gauge::after { content: ""; position: absolute; inset: -3px auto -3px var(--clear-mark); border-left: 2px solid #fff }

@media (max-width: 860px) {
  ol { flex-basis: 88px; mask-image: none }
  .gauge { height: 5px; margin-top: 1px }
  .entry { min-height: 42px; margin-bottom: 3px; padding-block: 1px 2px }
  .words, .entry:first-child .words { font-size: 0.92rem }
}

@media (forced-colors: active) {
  .progress, .gauge { forced-color-adjust: none; outline: 1px solid CanvasText; background: none }
  .clarity { --tone: var(--forced-red) }
  .clear { --tone: Highlight }
  .progress div { background: CanvasText }
  .gauge::after { border-color: CanvasText }
}
