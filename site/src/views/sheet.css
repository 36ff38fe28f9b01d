/* The sheet has the stage's shape, so that nothing moves as it takes the stage's place. */
.sheet { container-type: inline-size; min-height: 100%; aspect-ratio: 1380 / 580; width: 100% }
h2 { white-space: nowrap }
.refused { color: var(--close) }
.share { display: flex; color: var(--gold) }
.lines { flex: 1 1 0; min-height: 0; margin: 0; padding: 0; border-radius: 7px; background: var(--well) }

/* The columns don't follow what's in them, so saving a cue moves no button sideways. */
.lines :global(:is(table, thead, tbody)) { display: block; width: auto; min-width: 0; margin: 0 }
.lines :global(tr) { display: grid; grid-template-columns: 30px 150px 1.2fr 1fr 170px; align-items: baseline; gap: 0 8px; padding: 4px 8px; background: var(--well); box-shadow: inset 0 -1px #ffffff1a }
.lines :global(:is(th, td)) { position: static; width: auto; min-width: 0; max-width: none; height: auto; padding: 0; overflow: visible; border: 0; background: none; box-shadow: none; line-height: 1.25; white-space: normal }

.line-number { color: var(--dim); font-variant-numeric: tabular-nums }
.speaker b { color: var(--actor) }
.speaker i { color: var(--dim) }
.words { font: 0.98rem/1.25 var(--font-heading) }
.levels { color: var(--gold); font-size: 0.82rem }
.levels span { white-space: nowrap }
.buttons { display: grid; grid-template-columns: repeat(3, 54px); gap: 4px }
.buttons button { padding-inline: 0 }

@container (max-width: 760px) {
  .lines :global(thead) { display: none }
  .lines :global(tr) { grid-template-columns: 18px 1fr 170px; column-gap: 4px }
  .lines :global(td:is(:nth-child(3), :nth-child(4))) { grid-column: 2 / -1 }
  .lines :global(td:last-child) { grid-area: 1 / 3 }
}

/* On a phone it goes under the playbill, next to the faders. */
@media (max-width: 860px) { .sheet { order: 1; height: 260px; aspect-ratio: auto } }
