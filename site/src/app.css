main { display: flex; flex-direction: column; gap: 10px; max-width: 1500px; min-height: 100dvh; margin: auto; padding: 8px 14px 14px; background: none }
.top { min-height: 34px; display: flex; align-items: center; gap: 8px }
h1 { margin-inline-end: auto; color: var(--gold); font-size: 1.35rem }
.volume { display: flex; align-items: center; gap: 6px; margin-inline-end: 8px; color: var(--dim) }
.volume input { width: clamp(56px, 10vw, 110px) }
.no-sound { color: var(--close); font-size: 0.8rem }

/* A finger on a show's button is tapping it, so another finger can't make that into a pinch. */
main.in-show :global(button) { touch-action: pan-x pan-y }

/* It stays in sight as the page scrolls, and lets presses through to whatever passes under it. */
.turn-the-phone { display: none; position: sticky; top: 0; z-index: 4; padding: 2px 8px; border-bottom: 1px solid var(--gold); background: var(--night); color: var(--gold); font-size: 0.82rem; font-weight: 600; text-align: center; pointer-events: none }
@media (orientation: landscape) and (height < 500px) { .turn-the-phone { display: block } }

/* The stage's width follows the window's height, so that the desk is always in reach. */
.house { display: grid; grid-template-columns: minmax(0, min(100% - 335px, 72%, 116dvh)) minmax(0, 1fr); gap: 10px }
.desk { display: grid; grid-template-columns: minmax(0, 1.05fr) minmax(0, 1fr); gap: 10px; flex: 1; max-height: 460px }

@media (max-width: 860px) {
  main { gap: 6px; padding: 6px }
  h1 { font-size: 1rem }
  .house, .desk { grid-template-columns: minmax(0, 1fr); gap: 6px; max-height: none }
}
