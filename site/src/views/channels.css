.strips { display: grid; grid-template-columns: repeat(6, minmax(0, 1fr)); gap: 6px; flex: 1 }
.strip { display: grid; grid-template: auto minmax(120px, 1fr) auto auto / minmax(0, 1fr); gap: 4px; padding: 5px; border-radius: 9px; background: var(--well); text-align: center; user-select: none }
.strip.duty-speaking { box-shadow: inset 0 0 0 2px var(--actor) }

.duty { padding: 2px 0; border: 1px solid transparent; border-radius: 5px; color: var(--dim); font-size: 0.78rem; font-weight: 600 }
.duty-speaking .duty { background: var(--actor); color: var(--night) }
.duty-next .duty { border-color: var(--actor); color: var(--actor) }
.duty-gossiping .duty { border: 1px dashed var(--dim); color: #fff }
.duty-gossiping:not(.risk-closed) .duty { border-color: transparent; background: var(--bad); color: var(--night) }

/* The browser's own slider lies unseen over the drawing, and takes the pointer and the keys. */
.fader { position: relative }
.slider { position: absolute; inset: 0; width: 100%; height: 100%; margin: 0; padding: 0; border-radius: 0; writing-mode: vertical-lr; direction: rtl; appearance: none; opacity: 0; cursor: ns-resize; touch-action: none }
.slider::-webkit-slider-thumb { appearance: none; width: 64px; height: 26px }
.slider::-moz-range-thumb { width: 64px; height: 26px }
.travel { position: absolute; inset: 13px 0 }
.travel > * { position: absolute; left: 50%; translate: -50% }
.travel::before { content: ""; position: absolute; inset: 0 calc(50% - 3px); border-radius: 3px; background: var(--edge) }
.red-zone { top: 0; width: 30px; border-radius: 3px; background: repeating-linear-gradient(135deg, #ff6161b0 0 4px, #ff616130 4px 8px) }
.unity { width: 44px; border-top: 1px solid #6d6584 }
.meter { left: auto; right: 0; width: 5px; height: 100%; display: grid; align-items: end; border-radius: 3px; background: #ffffff0d }
.meter div { border-radius: 3px; background: var(--good); transition: height 0.09s }
.meter.distorting div { background: var(--bad) }
.cap { width: min(50px, 76%); translate: -50% 50%; border-radius: 5px; background: linear-gradient(#fff5, #fff0 45%, #0002), var(--actor); box-shadow: 0 3px 6px #000a; color: var(--night); font-size: 0.82rem; font-weight: 700; line-height: 26px }
.risk-closed .cap { background: #4a445c; color: #e4dff0 }
.fader:has(:focus-visible) .cap { outline: 2px solid #fff; outline-offset: 2px }

.margin { border-radius: 5px; color: var(--dim); font-size: 0.8rem; font-variant-numeric: tabular-nums; white-space: nowrap }
.risk-close .margin { color: var(--close) }
.risk-ringing .margin { background: var(--bad); color: var(--night); font-weight: 700 }

.switch { display: grid; justify-items: center; gap: 0; padding: 5px 0; border: 2px solid var(--actor); border-radius: 7px; color: var(--actor); line-height: 1.2; cursor: pointer; touch-action: manipulation }
.switch[aria-pressed="true"] { background: var(--actor); color: var(--night) }
.switch[aria-pressed="false"] { border-color: var(--edge); background: none }
.switch b { white-space: nowrap }
.switch small { color: inherit; font-size: 0.72rem }

@media (max-width: 1180px) { .duty, .margin, .switch b { font-size: 0.72rem } }
@media (max-width: 640px) {
  .strips { gap: 3px }
  .strip { gap: 2px; padding: 3px 2px }
  .switch { padding: 2px 0 }
  .duty, .margin, .switch b { font-size: 0.66rem }
}

@media (forced-colors: active) {
  .travel { forced-color-adjust: none }
  .travel::before, .meter div { background: CanvasText }
  .red-zone { outline: 1px solid var(--forced-red); background: repeating-linear-gradient(135deg, var(--forced-red) 0 4px, transparent 4px 8px) }
  .unity { border-color: CanvasText }
  .meter { outline: 1px solid CanvasText; background: none }
  .meter.distorting div { background: var(--forced-red) }
  .cap { background: CanvasText; box-shadow: 0 0 0 1px Canvas; color: Canvas }
  .risk-closed .cap { background: Canvas; box-shadow: inset 0 0 0 2px CanvasText; color: CanvasText }
  .fader:has(:focus-visible) .cap { outline-color: Highlight }
}
