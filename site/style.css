@import "stet/look";

@palette { color: #e7b94e }

:root {
  color-scheme: dark;
  --font-heading: Georgia, "Iowan Old Style", "Times New Roman", serif;
  --night: #0e0c15;
  --panel: #1d1a28;
  --well: #100e18;
  --edge: #353046;
  --dim: #a49cb8;
  --gold: #e7b94e;
  --good: #6fdc9b;
  --close: #ffc24d;
  --bad: #ff6161;
}

body { background: var(--night) }
:where(p, h1, h2, h3, ol, ul, dl, dd) { margin: 0 }

/* Each actor keeps one color, on the stage, in the script and on the desk. */
.actor-narrator { --actor: #f5c842 }
.actor-queen { --actor: #f57fb5 }
.actor-knight { --actor: #5fb4f5 }
.actor-wizard { --actor: #ac8cff }
.actor-dragon { --actor: #ff8a4c }
.actor-tree { --actor: #72cf6a }

.panel { display: flex; flex-direction: column; gap: 6px; padding: 8px 10px 10px; border: 1px solid var(--edge); border-radius: 12px; background: var(--panel) }
.panel > header { display: flex; align-items: baseline; justify-content: space-between; gap: 12px; color: var(--dim); font-size: 0.82rem }
.panel h2 { color: #e9e4f5; font: 700 0.74rem var(--font-sans); letter-spacing: 0.09em; text-transform: uppercase }

@media (max-width: 860px) { .panel { gap: 3px; padding: 5px 6px 6px } }

/* A high-contrast theme takes away every background, so each drawing opts out and is redrawn in the
   theme's own colors. This red shows on both black and white. */
@media (forced-colors: active) { :root { --forced-red: #ee1c1c } }
