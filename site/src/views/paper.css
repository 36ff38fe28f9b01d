.paper { --ink: #241d17; --faint: #6b5e50; display: grid; grid-template-columns: 340px minmax(0, 1fr); gap: 18px 32px; width: 100%; max-width: 1252px; margin: 0 auto; padding: 18px 32px 30px; border-radius: 4px; background: #f6efdf; color: var(--ink); font-family: var(--font-heading); animation: land 0.5s ease-out }
@keyframes land { from { opacity: 0; transform: translateY(24px) } }
header { grid-column: 1 / -1; display: flex; flex-wrap: wrap; align-items: baseline; justify-content: space-between; border-bottom: 4px double var(--ink) }
.masthead { font-size: 1.9rem; font-weight: 700; font-variant: small-caps; letter-spacing: 0.03em }
h3 { padding-bottom: 2px; border-bottom: 1px solid #24201733; color: var(--faint); font: 700 0.74rem var(--font-sans); letter-spacing: 0.08em; text-transform: uppercase }

.notice { display: flex; flex-direction: column; gap: 12px; padding-right: 30px; border-right: 1px solid #24201733 }
.notice h2 { outline: none; font-size: 2.2rem; line-height: 1.02 }
.stars { color: #d9a21b; white-space: nowrap }
.unearned { color: #8c86a055 }
.notice .stars { font-size: 2.1rem; line-height: 1 }
.remarks { font-size: 1.06rem; line-height: 1.35 }
.figures { display: grid; grid-template-columns: repeat(3, 1fr); gap: 10px; padding: 8px 0; border-block: 1px solid #24201733 }
.figures div { display: flex; flex-direction: column-reverse; justify-content: flex-end }
.figures dd { font-size: 1.7rem; font-weight: 700; line-height: 1.15; white-space: nowrap }
.figures dt { color: var(--faint); font: 0.78rem/1.25 var(--font-sans) }
.cue-count { font: 0.84rem var(--font-sans) }
.next { display: flex; flex-wrap: wrap; gap: 6px; margin-bottom: 6px; font-family: var(--font-sans) }

ul { padding: 0; list-style: none; font: 0.84rem var(--font-sans) }
.parts li { display: grid; grid-template-columns: 58px 1fr 62px; align-items: center; gap: 8px; margin: 0 0 6px }
.parts li > :last-child { color: var(--faint); text-align: right }
.bar, .bar span { display: block; height: 10px; border-radius: 5px; background: #2420171c }
.bar span { background: color-mix(in srgb, var(--actor) 88%, #000) }

.script h2 { font-size: 1.6rem; font-style: italic }
.legend { display: flex; flex-wrap: wrap; gap: 2px 18px; margin: 6px 0 16px; color: var(--faint) }
.legend li { margin: 0 }
.scenes { display: grid; grid-template-columns: repeat(auto-fit, minmax(min(340px, 100%), 1fr)); gap: 20px 28px }
.line { display: grid; grid-template-columns: 76px 1fr; align-items: baseline; margin-top: 7px; font-size: 1.02rem; line-height: 1.3 }
.line b { color: color-mix(in srgb, var(--actor) 52%, #000); font: 700 0.72rem var(--font-sans); letter-spacing: 0.04em; text-transform: uppercase }
.line i { color: var(--faint); font-size: 0.88em }
.cue-mark { padding: 0 5px; border: 1px solid; border-radius: 3px; color: var(--faint); font: 700 0.72rem var(--font-sans); white-space: nowrap }
.gossip, .gossip i { color: #9a2d6b; font-style: italic }

/* Each cause has a pattern as well as a color. */
.blank, .swatch { display: inline-block; height: 0.95em; border-radius: 2px; vertical-align: -0.15em }
.swatch { width: 22px; margin-right: 6px }
.lost-too_quiet { background: var(--ink) }
.lost-gossip { background: radial-gradient(#f6efdf 0.8px, transparent 1.3px) 0 0 / 5px 5px, #9a2d6b }
.lost-feedback { background: repeating-linear-gradient(135deg, #d23b2e 0 4px, #f09a86 4px 6px) }
.lost-distortion { background: repeating-linear-gradient(90deg, #2f6296 0 3px, #9dbfdf 3px 5px) }

/* The legend doesn't count blanks in gossip, so they have none of its colors. */
.lost-uncounted { background: #a6a6a6 }

@media (max-width: 860px) {
  .paper { grid-template-columns: minmax(0, 1fr); padding: 12px 16px 20px }
  .notice { padding: 0; border: 0 }
}
@media (prefers-reduced-motion: reduce) { .paper { animation: none } }

/* In a high-contrast theme, only shapes tell the stars and the causes apart. */
@media (forced-colors: active) {
  .stars, .bar, .blank, .swatch { forced-color-adjust: none }
  .stars { color: CanvasText }
  .unearned { color: transparent; -webkit-text-stroke: 1px CanvasText }
  .bar, .blank, .swatch { outline: 1px solid CanvasText; outline-offset: -1px; background: none }
  .bar span, .lost-too_quiet { background: CanvasText }
  .lost-gossip { background: repeating-linear-gradient(CanvasText 0 2px, Canvas 2px 4px) }
  .lost-feedback { background: repeating-linear-gradient(135deg, CanvasText 0 3px, Canvas 3px 6px) }
  .lost-distortion { background: repeating-linear-gradient(90deg, CanvasText 0 2px, Canvas 2px 5px) }
}
