.anchor { position: absolute; z-index: 1; width: 0; height: 0 }
.anchor:has(.bubble)::after { content: ""; position: absolute; top: -1px; left: -0.7cqw; border: 0.7cqw solid transparent; border-top: 1.1cqw solid var(--paper); border-bottom: 0 }
.anchor { --paper: #fffdf5 }
.anchor:has(.whisper) { --paper: #dcefff }
.anchor:has(.shout) { --paper: #ffd977 }
.anchor:has(.gossip) { --paper: #ffb3b3 }
.anchor:has(.gossip.private) { --paper: #4a445c }

.bubble { position: absolute; bottom: 0; width: max-content; max-width: max(20cqw, 120px); padding: 0.35em 0.7em; border-radius: 0.8em; background: var(--paper); box-shadow: 0 2px 8px #0006; color: #211a2b; font-size: max(1.65cqw, 9px); font-weight: 600; line-height: 1.2; text-align: center }
.whisper { font-style: italic; font-weight: 400 }
.shout { border-radius: 0.2em; font-weight: 800; text-transform: uppercase }
.gossip { max-width: max(16cqw, 96px) }
.gossip.private { color: #e4dff0; font-weight: 400 }
.unsaid { opacity: 0.3 }
.bubble:not(.gossip) .lost { border-radius: 2px; background: #211a2b }

.caption, .advice { position: absolute; inset-inline: 0; width: fit-content; margin: auto; color: #fff; font-size: max(1.6cqw, 10px); line-height: 1.25; text-align: center }
.caption { top: 2% }
.advice { bottom: 1.5%; z-index: 2 }
.caption, .advice span { display: block; padding: 0.25em 0.8em; border-radius: 0.4em; background: #0e0c15e8 }
.advice b { color: var(--gold) }

/* A bubble is part of the picture, and blanks its lost words with a background. */
@media (forced-colors: active) { .anchor { forced-color-adjust: none } }
