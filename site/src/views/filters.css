.rack { --filter: #4fe0d6; display: grid; grid-template: minmax(120px, 1fr) repeat(3, 26px) / 58px minmax(0, 1fr); gap: 4px 10px; flex: 1; padding-right: 8px; user-select: none }

.axis { position: relative; margin-bottom: 22px; color: var(--dim); font-size: 0.74rem }
.axis span { position: absolute; right: 0; translate: 0 50%; white-space: nowrap }
.axis .over { bottom: 86%; color: var(--bad); font-weight: 700 }
.axis .under { bottom: 6% }

.chart { display: grid; grid-template-rows: 1fr 22px; cursor: crosshair; touch-action: none }
.plot { position: relative; border-radius: 7px 7px 0 0; background: var(--well) }
.plot svg { position: absolute; inset: 0; width: 100%; height: 100% }
.danger-zone { position: absolute; inset: 0; border-bottom: 1px solid var(--bad); border-radius: 7px 7px 0 0; background: #ff61611f }
.cut { fill: #4fe0d640; stroke: var(--filter); stroke-width: 1.5; vector-effect: non-scaling-stroke }

.pin { position: absolute; bottom: 0; width: 3px; margin-left: -1.5px; background: var(--actor); transition: left 0.1s, height 0.1s }
.pin b { position: absolute; top: 0; left: 50%; z-index: 1; width: 19px; translate: -50% -50%; border-radius: 50%; background: var(--actor); box-shadow: 0 0 0 1.5px var(--well); color: var(--night); font-size: 0.76rem; line-height: 19px; text-align: center; transition: margin-left 0.1s }
.arm { position: absolute; top: -1px; height: 3px; background: var(--actor); transition: left 0.1s, width 0.1s }
.pin.risk-ringing b { box-shadow: 0 0 0 3px var(--bad), 0 0 16px 6px var(--bad) }

.keys { display: flex; gap: 1px; overflow: hidden; border-radius: 0 0 5px 5px; background: #8c86a0 }
.keys span { flex: 1; min-width: 0; background: #ddd8e8; color: var(--night); font-size: 0.62rem; line-height: 28px; text-align: center }
.keys .sharp { background: linear-gradient(#17141f 66%, #ddd8e8 0) }

.switch { display: block; padding: 0; border: 1px solid var(--edge); border-radius: 6px; color: var(--dim); font-size: 0.78rem; text-align: center; cursor: pointer }
.switch[aria-pressed="true"] { border-color: var(--filter); background: var(--filter); color: var(--night) }

/* As with the faders, the browser's own slider lies unseen over the drawing. */
.tuner { position: relative; background: linear-gradient(var(--edge) 0 0) center / 100% 3px no-repeat }
.slider { position: absolute; inset: 0 calc(100% / 74 - 18px); width: calc(100% * 36 / 37 + 36px); max-width: none; height: 100%; margin: 0; padding: 0; border-radius: 0; appearance: none; opacity: 0; cursor: ew-resize; touch-action: none }
.slider::-webkit-slider-thumb { appearance: none; width: 36px; height: 26px }
.slider::-moz-range-thumb { width: 36px; height: 26px }
.knob { position: absolute; top: 2px; width: 36px; translate: -50%; border-radius: 11px; background: #4a445c; color: #e4dff0; font-size: 0.76rem; font-weight: 700; line-height: 22px; text-align: center }
.on .knob { background: var(--filter); color: var(--night) }
.tuner:has(:focus-visible) .knob { outline: 2px solid #fff; outline-offset: 1px }

/* On a phone the chart has to be in reach without scrolling, so the heading gives up its room. */
@media (max-width: 640px) { .panel > header { display: none } }

@media (forced-colors: active) {
  .chart, .tuner { forced-color-adjust: none }
  .plot { outline: 1px solid CanvasText; background: none }
  .danger-zone { border-bottom: 2px solid var(--forced-red) }
  .cut { fill: color-mix(in srgb, Highlight 25%, transparent); stroke: Highlight }
  .pin, .arm { background: CanvasText }
  .pin b { background: CanvasText; box-shadow: 0 0 0 1.5px Canvas; color: Canvas }
  .pin.risk-ringing b { box-shadow: 0 0 0 1.5px Canvas, 0 0 0 5px var(--forced-red) }
  .keys { outline: 1px solid CanvasText }
  .tuner { background-image: linear-gradient(CanvasText 0 0) }
  .knob { background: Canvas; box-shadow: inset 0 0 0 2px CanvasText; color: CanvasText }
  .on .knob { background: CanvasText; color: Canvas }
  .tuner:has(:focus-visible) .knob { outline-color: Highlight }
}
